// Follows the cursor of a tool's terminal, to tell a tool that redraws from one that prints more.
// It goes by what a sequence does, since many tools return to the margin and clear an empty line
// before all that they print.
must only panic explicitly

pub const rows = 24

// A wide terminal gives a tool less reason to shorten names.
pub const columns = 240

pub const backspace: u8 = 0x08

type Row = Int where 0 <= it < rows
type Column = Int where 0 <= it <= columns  // after a full line, the cursor is just past its end
data Place { row: Row = 0, column: Column = 0 }

// What the tool has done since it last printed a character.
type Motion =
  | onward
  | returned  // it sent a carriage return, which may yet be part of a line break
  | back      // it moved the cursor back or erased something

pub type Screen {
  cursor: Place = Place {},
  saved: Place = Place {},
  motion: Motion = :onward,
  pub readonly is_redrawn: Bool = false,  // the tool has gone back, and then printed something
}

pub fn Screen.new() -> Screen { Screen {} }

pub fn Screen.forget_redraw(edit self) { @is_redrawn = false }

// Follows a byte that isn't in an escape sequence.
pub fn Screen.print(edit self, byte: u8) {
  match byte {
    '\n' => @new_line()
    '\r' => {
      if @motion == :onward and @cursor.column > 0 { @motion = :returned }
      @cursor.column = 0
    }
    screen.backspace => @move_to(@cursor.row, @cursor.column - 1)
    // Each of these begins a character, which is taken to be one column wide.
    '\t' | ' '..='~' | 0xc0..=0xff => {
      if @motion != :onward { @is_redrawn = true }
      @motion = :onward
      if @cursor.column == columns { @new_line() }
      @cursor.column += 1
    }
    else => {}
  }
}

// Follows ESC and one more byte.
pub fn Screen.obey_escape(edit self, command: u8) {
  match command {
    '7' => @saved = @cursor
    '8' => @move_to(@saved.row, @saved.column)
    'D' | 'E' => @new_line()
    'M' => @move_to(@cursor.row - 1, @cursor.column)
    'c' => @move_to(0, 0)
    else => {}
  }
}

// Follows a sequence that begins with ESC [.
pub fn Screen.obey_control(edit self, parameters: [u8], command: u8) {
  (first, second) = parameters.cut(';')
  count = count_in(first) else return
  Place { row, column } = @cursor
  match command {
    'A' => @move_to(row - count, column)
    'B' => @move_down(count, column)
    'C' => @move_to(row, column + count)
    'D' => @move_to(row, column - count)
    'E' => @move_down(count, 0)
    'F' => @move_to(row - count, 0)
    'G' | '`' => @move_to(row, count - 1)
    'H' | 'f' => if count_in(second else []) is some(across) { @move_to(count - 1, across - 1) }
    'd' => @move_to(count - 1, column)
    's' => @obey_escape('7')
    'u' => @obey_escape('8')
    else => if @erases_something(first, command) { @motion = :back }
  }
}

// A missing number counts as 1, and so does 0. Returns none for a private one, such as ?25.
fn count_in(parameter: [u8]) -> Column? {
  if parameter.is_empty() { 1 } else { (try parameter.parse_digits(10)).clamp(1, columns) }
}

// There's nothing after the cursor, unless it has gone back.
fn Screen.erases_something(self, parameter: [u8], command: u8) -> Bool {
  match (parameter, command) {
    (['1' | '2'], 'J') => true
    (['1' | '2'], 'K') | (_, 'M') => @cursor.column > 0 or @motion != :onward
    (_, 'J' | 'K' | 'P' | 'X') => @motion != :onward
    else => false
  }
}

// As on a terminal, the cursor stops at the edges.
fn Screen.move_to(edit self, row: Int, column: Int) {
  to = Place { row: row.clamp(0, rows - 1), column: column.clamp(0, columns) }
  if (to.row, to.column) < (@cursor.row, @cursor.column) { @motion = :back }
  @cursor = to
}

fn Screen.new_line(edit self) { @move_down(1, 0) }

fn Screen.move_down(edit self, count: Column, column: Column) {
  if @motion == :returned { @motion = :onward }
  @cursor = Place { row: min(@cursor.row + count, rows - 1), column }
}
