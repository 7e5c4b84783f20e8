// Notices a question that's followed by another before it has its answer. The first may still be
// waiting, as one of a tool's threads would be, and then every later answer is a question late.
import ./transcript { Transcript }
import ./wordings { Wording }

// A path has at most 4,096 bytes, and quoting it can take four for each.
const max_question_bytes = 20_000

// What has become of the latest question.
type Stage = open | answered | shown_after_answer

pub type Backlog {
  by_ending: Map<Text, List<Wording>>,
  transcript: Transcript,  // what has been printed since the latest question or answer
  latest_name: Text? = none,
  latest_stage: Stage = :answered,
  pub readonly is_behind: Bool = false,
}
  // No answer shows which question took it, so there's no catching up.
  claim every pub method { @is_behind or not old @is_behind }

pub fn Backlog.new(known: [Wording]) -> Backlog {
  Backlog {
    by_ending: known.group_by(wording => wording.ending()),
    transcript: Transcript(wordings.max_lines(known)),
  }
}

// Reads more output. It looks after each byte, since a question may be drawn over or run on from.
pub fn Backlog.push(edit self, output: [u8]) {
  for byte in output {
    if byte is '\r' | '\n' { @pause() }
    _ = @transcript.push([byte])
    if @name_just_finished(byte) is some(name) { @note(name) }
  }
}

// A question with no fixed ending is only complete when the line ends or the tool waits.
pub fn Backlog.pause(edit self) {
  open_ended = @by_ending.get("") else return
  if @name_asked(open_ended) is some(name) { @note(name) }
}

// Whether a new question has come since the last answer.
pub fn Backlog.has_open_question(self) -> Bool { @latest_stage == :open }

pub fn Backlog.expect_echo(edit self, echo: Str) { @transcript.expect_echo(echo) }

pub fn Backlog.note_answer(edit self, echo: Str) {
  @transcript.start_over(echo)
  @latest_stage = :answered
}

fn Backlog.name_just_finished(self, last_byte: u8) -> Text? {
  for ending, known in @by_ending {
    if ending.bytes.last() == last_byte.lower_ascii()
        and @transcript.line_end(ending.size).equals_no_case_ascii(ending)
        and @name_asked(known) is some(name) {
      return name
    }
  }

  none
}

// A reversed question is never answered, but it could still take another's answer.
fn Backlog.name_asked(self, known: [Wording]) -> Text? {
  mention = try wordings.mention_in(known, @transcript.recent_lines(max_question_bytes))
  mention.name.trim()
}

fn Backlog.note(edit self, name: Str) {
  if @latest_name != name {
    if @latest_stage == :open { @is_behind = true }
    @latest_name = name
    @latest_stage = :open
  } else if @latest_stage == :answered {
    // Many tools show a question once more, with its answer.
    @latest_stage = :shown_after_answer
  } else if not @transcript.is_redrawn() {
    // Files in different folders may be asked about in the very same words.
    @is_behind = true
  }

  @transcript.start_over(echo: "")
}
