// Finds out whether a tool that isn't seen to read its terminal is listening all the same, and
// takes back keys that it leaves unread, which would go to a later question.
import exec
import net
import tasks
import ./disk
import ./processes { Sleeper }

// A thread may wake by chance, but hardly at each of this many nudges.
const nudges = 4

const wake_time = 1ms

// How long a line is left for a thread that stays asleep, and for one that's at work.
const max_waking_time = 10ms
const max_reading_time = 250ms

pub type Keyboard {
  terminal: net.ConnId,
  tools_end: net.Conn?,          // where the tool reads what's typed
  unmoved: List<Sleeper> = [],   // none of these woke at the last nudge
  watchers: List<Sleeper> = [],  // these woke at each one
}

// `number` is the terminal's, below /dev/pts, if that's known.
pub fn Keyboard.new(terminal: net.ConnId, number: Int?) -> Keyboard {
  Keyboard { terminal, tools_end: if number is some(known) { open_tools_end(known) } else { none } }
}

fn open_tools_end(number: Int) -> net.Conn? {
  :ok(opened) = Exec.open_stream(disk.to_path("/dev/pts/{number}"), :reads) else return none
  opened
}

// Whether any of these threads is polling the terminal, and not a timer, a pipe or a window. Linux
// wakes just those whenever the terminal's modes are set, even to what they were.
pub fn Keyboard.is_watched(edit self, sleepers: [Sleeper]) -> Bool {
  // A nudge would undo a change that the tool made in the same instant, so there are few of them.
  if sleepers.all(sleeper => @unmoved.has(sleeper)) { return false }

  @watchers = copy sleepers
  for _ in 0..nudges {
    :ok(modes) = Exec.modes(@terminal) else return false
    if Exec.set_modes(@terminal, modes) is not :done { return false }
    _ = tasks.sleep(wake_time)
    @watchers = @watchers.filter_map(watcher => watcher.after_waking())
    if @watchers.is_empty() {
      @unmoved = copy sleepers
      return false
    }
  }

  true
}

// Gives the threads that `is_watched` found a turn at the line that has just been typed, and takes
// back what they leave. Returns false if that's all of it.
pub fn Keyboard.hand_over(self, line: Str) -> Bool {
  typed_at = Clock.monotonic()
  while tasks.sleep(wake_time) == :woke {
    waited = Clock.monotonic() - typed_at
    may_yet_read = @watchers.any(watcher => {
      (waited < max_waking_time and watcher.is_still_asleep()) or watcher.is_running()
    })

    if not may_yet_read or waited >= max_reading_time { break }
  }

  @take_back() < line.size
}

// Removes what has been typed and not read, and returns how many bytes that was.
pub fn Keyboard.take_back(self) -> Int {
  tools_end = @tools_end else return 0
  var unread = List<u8>()
  while Net.read_some(tools_end, edit unread, 1 << 12) is :ok(count) and count > 0 {}
  unread.size
}
