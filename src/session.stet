// One run of the tool on a pseudo-terminal. What it prints is shown on standard error.
import exec
import io
import net
import printf
import tasks
import ./backlog { Backlog }
import ./keyboard { Keyboard, Listener }
import ./launcher
import ./names { Question }
import ./pictures { Answer }
import ./processes { Survey }
import ./tools { Tool }
import ./transcript { Transcript }
import ./wordings { Wording }

// How long a question has to stand before it's answered, unless the tool is plainly waiting.
const settle_time = 250ms

// How long the tool may sit at a prompt that can't be answered, before it's stopped.
const patience = 2s

// How long a tool that may be at such a prompt stays silent, before the owner is told.
const hint_time = 10s

// Many files in a row may share a shortened name, so a few repeats don't show that a tool is
// rejecting its answer.
const max_repeats = 1000

pub type Ending =
  | exited(Int)
  | killed(Int)
  | stuck(prompt: Text)  // it waited at something that isn't a known question
  | crowded              // it asked several questions at once
  | rejected             // it kept asking the same question
  | interrupted

// Whether it was this program that ended the tool.
pub fn Ending.is_cut_short(self) -> Bool {
  match self {
    :stuck(_) | :crowded | :rejected | :interrupted => true
    :exited(_) | :killed(_) => false
  }
}

pub type Event = asked(Question) | ended(Ending)

// The latest prompt that was answered, and how many times in a row.
data Streak { prompt: List<Text> = [], repeats: Int = 0 }

fn Streak.add(edit self, take prompt: List<Text>) {
  @repeats = if prompt == @prompt { @repeats + 1 } else { 1 }
  @prompt = prompt
}

pub type Session {
  pub readonly tool: Tool,
  wordings: List<Wording>,
  child: exec.Child,
  terminal: net.ConnId,
  keyboard: Keyboard,
  transcript: Transcript,
  backlog: Backlog,
  quiet_since: MonotonicTime,
  streak: Streak = Streak {},
  pub readonly asker: Int? = none,  // the process that was listening at the latest question
}
  claim every pub method { @tool == old @tool and @wordings == old @wordings }

pub fn Session.start(tool: Tool) -> Session {
  claim if succeeds { result.tool == tool and result.wordings == tool.wordings() }

  inherited = processes.own_terminals()
  child = launcher.start(tool)
  terminal = Exec.stream(child, :input) else panic("the tool was given a terminal")
  number = copy processes.own_terminals().first_where(held => not inherited.has(held))
  known = tool.wordings()
  lines = Transcript(wordings.max_lines(known))
  Session {
    tool,
    backlog: Backlog(known),
    wordings: known,
    child,
    terminal,
    keyboard: Keyboard(terminal, number),
    transcript: lines,
    quiet_since: Clock.monotonic(),
  }
}

// Waits until the tool wants the answer to an overwrite question, or has ended.
pub fn Session.next(edit self) -> Event {
  // The question is the one that has just been recognized, placed by this tool's options and by
  // the working folder of the processes that are listening.
  claim if result is :asked(question) {
    last wordings.recognize(known, lines) returned some(mention)
      and known == @wordings
      and lines == @transcript.recent_lines()
      and last processes.survey returned survey
      and last Survey.asking_folder(surveyed) returned folder
      and surveyed == survey
      and question
        == Question { ..@tool.question_about(mention, folder), is_out_of_turn: @backlog.is_behind }
  }

  var active_at = Clock.monotonic(), has_hinted = false
  while not tasks.is_canceled() {
    // A question usually follows soon after other output, so look most often then.
    if @receive(min(@quiet_time() / 2 + 200us, 50ms)) {
      active_at = Clock.monotonic()
      continue
    }

    if Exec.has_ended(@child) { return :ended(@finish()) }

    survey = @survey()
    if @probe(survey) is not none and @question(survey) is some(question) {
      return if @streak.repeats < max_repeats { :asked(question) } else { @stop(:rejected) }
    }

    if not survey.is_at_rest {
      active_at = Clock.monotonic()
    } else if Clock.monotonic() - active_at >= patience {
      is_crowded = survey.attention == :crowded or (@backlog.is_behind and @last_line().is_empty())
      return @stop(if is_crowded { :crowded } else { :stuck(@last_line()) })
    }

    if not has_hinted and @quiet_time() >= hint_time and @hint(survey) is some(hint) {
      has_hinted = true
      show("seefirst: {hint}")
    }
  }

  @stop(:interrupted)
}

// Types an answer to the question that `next` returned, and shows it with `reason`. Returns false,
// leaving nothing typed, if the tool doesn't take it or has moved on, as one with a timeout may.
pub fn Session.answer(edit self, answer: Answer, reason: Str) -> Bool {
  spec expected = if answer == :yes {
    (old @tool).yes_keys.bytes
  } else {
    (old @tool).no_keys.bytes
  }

  claim before Net.write(_, sent) { sent == expected or sent == expected + ['\r'] }
  claim Net.write.calls.size <= 1

  // An answer counts just if it was typed, and wasn't all taken back.
  claim if succeeds {
    result == (Net.write returned :sent and Keyboard.hand_over never returned false)
  }

  // Nothing is typed unless the tool is still listening, and has printed nothing more.
  claim before Net.write(_, _) {
    last Session.probe returned some(_)
      and Session.receive returned false
      and Session.receive never returned true
  }

  if not tasks.yield_now() { return false }
  listener = @probe(@survey()) else return false
  keys = @tool.keys_for(answer)
  strokes = @keyboard.keystrokes_for(keys, @tool.always_needs_enter)

  // The output is read last, so that a tool that's waiting is known to be at this question.
  if @receive(0s) { return false }
  delivery = @keyboard.send(strokes, listener)
  match delivery {
    :not_sent => return false
    :taken_back => @skip_echoed_line(strokes.echo)
    :delivered => {
      show("{@transcript.unfinished_line() else ""} {keys}  ({reason})")
      @close_question(strokes.echo)
    }
  }

  @quiet_since = Clock.monotonic()
  delivery == :delivered
}

// The terminal shows a line even if it's taken back, and the question has to outlast that.
fn Session.skip_echoed_line(edit self, echo: Str) {
  if echo.is_empty() { return }
  @transcript.expect_echo("{echo}\r\n")
  @backlog.expect_echo("{echo}\r\n")
}

fn Session.close_question(edit self, echo: Str) {
  @streak.add(@transcript.recent_lines())
  @transcript.start_over(echo)
  @backlog.note_answer(echo)
}

fn show(line: Str) {
  io.print_error(printf.replace_control_chars(line.replace("\t", " ")))
}

pub fn Session.process(self) -> Int { Exec.pid(@child) }

fn Session.quiet_time(self) -> Duration { Clock.monotonic() - @quiet_since }
fn Session.survey(self) -> Survey { processes.survey(Exec.pid(@child)) }
fn Session.last_line(self) -> Text { @transcript.recent_lines().last() else "" }

// What to tell the owner about a long silence, unless the tool seems just to be working.
fn Session.hint(self, survey: Survey) -> Text? {
  if wordings.recognize(@wordings, @transcript.recent_lines()) is not none
      and survey.attention is :busy | :maybe {
    "the tool shows \"{@last_line()}\", but isn't seen to wait for a key, so nothing is typed. To stop it, press Ctrl-C."
  } else if survey.attention != :busy {
    "the tool is silent after \"{@last_line()}\". If it's waiting for an answer, press Ctrl-C, and see --question and --enter. If it has left a program running, close that."
  } else {
    none
  }
}

// Tests whether the tool is listening, and returns how. This may nudge its terminal.
fn Session.probe(edit self, survey: Survey) -> Listener? {
  // Unless the tool is plainly waiting, it has to have been silent for a while.
  claim if survey.attention == :waiting { result is not none }
  claim if survey.attention is :crowded | :busy { result is none }
  claim if result is not none and survey.attention != :waiting {
    last Session.quiet_time returned quiet and quiet >= settle_time
  }

  // One that isn't seen to read the terminal has to pass the keyboard's own test.
  claim if result is some(listener) and survey.attention == :maybe {
    last Keyboard.probe(_, survey.pollers, _) returned some(listener)
  }

  silence = @quiet_time()
  is_settled = silence >= settle_time
  match survey.attention {
    :waiting => :reading
    :divided if is_settled => :reading
    :maybe if is_settled and @transcript.unfinished_line() is not none =>
      @keyboard.probe(survey.pollers, silence)
    :divided | :maybe | :crowded | :busy => none
  }
}

fn Session.question(edit self, survey: Survey) -> Question? {
  @backlog.pause()
  mention = try wordings.recognize(@wordings, @transcript.recent_lines())
  @asker = survey.listeners.first()
  placed = @tool.question_about(mention, survey.asking_folder())
  Question { ..placed, is_out_of_turn: @backlog.is_behind }
}

// Returns whether the tool printed anything within `wait`.
fn Session.receive(edit self, wait: Duration) -> Bool {
  var output = List<u8>()
  _ = Net.read_some(@terminal, edit output, 1 << 16)
  if output.is_empty() and wait > 0s {
    outcome = tasks.limit_waits(wait, () => Net.read(@terminal, edit output, 1 << 16))

    // A tool that has closed its terminal may open /dev/tty again to ask a question.
    if outcome is :closed | :malformed { _ = tasks.sleep(wait) }
  }

  if output.is_empty() { return false }

  for line in @transcript.push(output) { show(line) }
  @backlog.push(output)

  // Whatever is left of an earlier answer mustn't reach a new question.
  if @backlog.has_open_question() { _ = @keyboard.take_back() }
  @quiet_since = Clock.monotonic()
  true
}

fn Session.finish(edit self) -> Ending {
  while @receive(0s) {}
  if @transcript.unfinished_line() is some(line) { show(line) }
  match exec.wait_for_end(@child) {
    :exited(code) => :exited(code)
    :killed(signal) => :killed(signal)
    :timed_out => :interrupted
    :gone => panic("a session ends once")
  }
}

fn Session.stop(self, ending: Ending) -> Event {
  _ = exec.stop(@child, :term, launcher.stop_grace)
  :ended(ending)
}
