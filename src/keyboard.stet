// Types on the tool's terminal. It probes a tool that isn't seen to read there, and takes back keys
// that are left unread, which would go to a later question.
import error
import exec
import net
import tasks
import ./disk
import ./processes { Pollers, Sleeper }

// A thread may wake by chance, but hardly at each of this many nudges.
const nudges = 4

const wake_time = 1ms

// How long a line is left for a thread that stays asleep, and for one that's at work.
const max_waking_time = 10ms
const max_reading_time = 250ms

// How long a tool that polls for a line has to be silent, if it took a single key last time or left
// a line unread. It's probably not ready, and might turn to single keys just as the Enter is typed.
const wary_time = 3s

// How a tool is listening.
pub type Listener =
  | reading
  | polling(watchers: List<Sleeper>)
  | presumed  // it can't be seen, and has been silent for long enough

// An answer, as the terminal's modes need it.
pub data Keystrokes {
  text: Text,
  echo: Text,     // what the terminal will show of it, apart from an Enter
  is_line: Bool,  // whether the terminal passes on whole lines, and not single keys
}

pub type Delivery = delivered | taken_back | not_sent

pub type Keyboard {
  terminal: net.ConnId,
  tools_end: net.Conn?,         // where the tool reads what's typed
  unmoved: List<Sleeper> = [],  // none of these woke at the last nudge
  is_wary_of_lines: Bool = false,
}

// `number` is the terminal's, below /dev/pts, if that's known.
pub fn Keyboard.new(terminal: net.ConnId, number: Int?) -> Keyboard {
  Keyboard { terminal, tools_end: if number is some(known) { open_tools_end(known) } else { none } }
}

fn open_tools_end(number: Int) -> net.Conn? {
  :ok(opened) = Exec.open_stream(disk.to_path("/dev/pts/{number}"), :reads) else return none
  opened
}

// Tests whether a tool that isn't seen to read its terminal is listening all the same. This may
// nudge the terminal.
pub fn Keyboard.probe(edit self, pollers: Pollers, silence: Duration) -> Listener? {
  // Unless it's hidden, it has to be seen to poll the terminal.
  claim if result is some(listener) and pollers is :among(sleepers) {
    last Keyboard.nudge(_, sleepers) returned woken
      and not woken.is_empty()
      and listener == :polling(woken)
  }

  wants_line = Exec.modes(@terminal) is :ok(modes) and modes.has(:icanon)
  if wants_line and @is_wary_of_lines and silence < wary_time { return none }
  :among(sleepers) = pollers else return :presumed
  watchers = @nudge(sleepers)
  if watchers.is_empty() { none } else { :polling(watchers) }
}

// Returns those of the threads that are polling the terminal, and not a timer, a pipe or a window.
// Linux wakes just those whenever the terminal's modes are set, even to what they were.
fn Keyboard.nudge(edit self, sleepers: [Sleeper]) -> List<Sleeper> {
  // A nudge would undo a change that the tool made in the same instant, so there are few of them.
  if sleepers.all(sleeper => @unmoved.has(sleeper)) { return [] }

  var woken = copy sleepers
  for _ in 0..nudges {
    :ok(modes) = Exec.modes(@terminal) else return []
    if Exec.set_modes(@terminal, modes) is not :done { return [] }
    _ = tasks.sleep(wake_time)
    woken = woken.filter_map(sleeper => sleeper.after_waking())
    if woken.is_empty() {
      @unmoved = copy sleepers
      break
    }
  }

  woken
}

// To a tool that reads single keys, an Enter would accept the next question's default. The modes
// only show that once it's listening.
pub fn Keyboard.keystrokes_for(self, keys: Str, always_needs_enter: Bool) -> Keystrokes {
  :ok(modes) = Exec.modes(@terminal) else fail error.other("the tool's terminal can't be read")
  is_line = modes.has(:icanon)
  Keystrokes {
    text: if is_line or always_needs_enter { "{keys}\r" } else { keys },
    echo: if modes.has(:echo) { keys } else { "" },
    is_line,
  }
}

pub fn Keyboard.send(edit self, strokes: Keystrokes, listener: Listener) -> Delivery {
  if Net.write(@terminal, strokes.text) is not :sent { return :not_sent }

  // A tool may poll its terminal before it's ready to read, as Node does after its first question.
  is_taken_back =
    strokes.is_line and listener is :polling(watchers) and not @hand_over(strokes.text, watchers)
  @is_wary_of_lines = is_taken_back or not strokes.is_line
  if is_taken_back { :taken_back } else { :delivered }
}

// Gives these threads a turn at the line that has just been typed, and takes back what they leave.
// Returns false if that's all of it.
fn Keyboard.hand_over(self, line: Str, watchers: [Sleeper]) -> Bool {
  typed_at = Clock.monotonic()
  while tasks.sleep(wake_time) == :woke {
    waited = Clock.monotonic() - typed_at
    may_yet_read = watchers.any(watcher => {
      (waited < max_waking_time and watcher.is_still_asleep()) or watcher.is_running()
    })

    if not may_yet_read or waited >= max_reading_time { break }
  }

  @take_back() < line.size
}

// Removes what has been typed and not read, and returns how many bytes that was.
pub fn Keyboard.take_back(self) -> Int {
  tools_end = @tools_end else return 0
  var unread = List<u8>()
  while Net.read_some(tools_end, edit unread, 1 << 12) is :ok(count) and count > 0 {}
  unread.size
}
