// Follows what a tool prints on its terminal, as lines of plain text. It works on bytes, where a
// full terminal emulator would lose those of a file name that isn't UTF-8.
import system
import ./screen { Screen }

const escape: u8 = 0x1b
const bell: u8 = 0x07

// Where the output is in relation to an escape sequence.
type Lexer = text | escaped | character_set | control(parameters: List<u8>) | string

pub type Transcript {
  max_lines: Size,
  lexer: Lexer = :text,
  earlier: List<Text> = [],  // the latest finished lines that weren't blank
  line: List<u8> = [],
  is_returned: Bool = false,  // the cursor is back at the left, so new text replaces the line
  echo: List<u8> = [],        // the typed keys that the terminal has yet to show
  screen: Screen = Screen(),
}

// `max_lines` is how many lines a question may take.
pub fn Transcript.new(max_lines: Size) -> Transcript { Transcript { max_lines } }

// Reads more output, which may be split anywhere. Returns the lines that it finished, apart from
// blank ones.
pub fn Transcript.push(edit self, output: [u8]) -> List<Text> {
  var finished = List<Text>()
  for byte in output {
    if @echo.first() == byte {
      _ = @echo.remove(0)
      continue
    }

    // An echo comes before anything else, or not at all.
    @echo.clear()
    if byte != '\n' {
      @read_byte(byte)
      continue
    }

    if @unfinished_line() is some(line) { finished.push(line) }
    @screen.print(byte)
    @lexer = :text
    @line.clear()
  }

  if not finished.is_empty() { @earlier = copy (@earlier + finished).last_items(@max_lines) }
  finished
}

// Forgets everything so far, so that a question can't be answered twice.
pub fn Transcript.start_over(edit self, echo: Str) {
  @earlier.clear()
  @line.clear()
  @screen.forget_redraw()
  @expect_echo(echo)
}

// Leaves this out, if it's what the terminal shows next.
pub fn Transcript.expect_echo(edit self, echo: Str) { @echo = copy echo.bytes }

// Whether any of the text came after the tool moved the cursor back or erased something.
pub fn Transcript.is_redrawn(self) -> Bool { @screen.is_redrawn }

// Returns the last bytes of the line that the cursor is on.
pub fn Transcript.line_end(self, max_bytes: Size) -> [u8] { @line.last_items(max_bytes) }

// Returns the line that the cursor is on, unless it's blank.
pub fn Transcript.unfinished_line(self, max_bytes: Size = system.no_limit) -> Text? {
  shown = @line_end(max_bytes).trim_end()
  if shown.is_empty() { none } else { system.decode_file_name(shown) }
}

// Returns the latest lines that aren't blank, oldest first. `max_bytes` limits an unfinished one.
pub fn Transcript.recent_lines(self, max_bytes: Size = system.no_limit) -> List<Text> {
  var lines = copy @earlier
  if @unfinished_line(max_bytes) is some(line) { lines.push(line) }
  lines
}

fn Transcript.read_byte(edit self, byte: u8) {
  @lexer = match (replace(edit @lexer, :text), byte) {
    (_, transcript.escape) => :escaped
    (:text, _) => {
      @print(byte)
      @screen.print(byte)
      :text
    }
    (:escaped, '[') => :control([])
    (:escaped, ']' | 'P' | '_') => :string
    (:escaped | :character_set, ' '..='/') => :character_set
    (:escaped, _) => {
      @screen.obey_escape(byte)
      :text
    }
    (:character_set, _) | (:string, transcript.bell) => :text
    (:string, _) => :string
    (:control(parameters), '@'..='~') => {
      @obey(parameters, byte)
      @screen.obey_control(parameters, byte)
      :text
    }
    (:control(parameters), _) => :control(parameters + [byte])
  }
}

fn Transcript.print(edit self, byte: u8) {
  match byte {
    '\r' => @is_returned = true
    // These continue a UTF-8 character.
    screen.backspace => while @line.pop() is some(0x80..=0xbf) {}
    '\t' | 0x20..=0xff => {
      if @is_returned { @line.clear() }
      @is_returned = false
      @line.push(byte)
    }
    else => {}
  }
}

// Carries out the sequences that redraw a line. Colors and the rest don't change its text.
fn Transcript.obey(edit self, parameters: [u8], command: u8) {
  match (parameters, command) {
    ([] | ['0'] | ['1'], 'G') => @is_returned = true
    (['2'], 'K' | 'J') => @line.clear()
    ([] | ['0'], 'K' | 'J') if @is_returned => @line.clear()
    else => {}
  }
}
