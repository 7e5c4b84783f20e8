// Takes the quotes off a file name in a question.
import system

// Removes one pair of quotation marks, if the name has them.
pub fn strip_quotes(name: Str) -> Str {
  for (open, close) in [("'", "'"), ("\"", "\""), ("`", "'"), ("‘", "’"), ("“", "”")] {
    if name.strip_prefix(open) is some(rest) and rest.strip_suffix(close) is some(inner) {
      return inner
    }
  }

  name
}

// Reads a name as GNU's tools quote it, such as 'caf'$'\351''.tif'. Returns none for anything else.
// shlex doesn't know the form $'…'.
pub fn shell_unquote(quoted: Str) -> Text? {
  var name = List<u8>(), rest = quoted
  while not rest.is_empty() {
    if rest.strip_prefix("$'") is some(inside) {
      (escapes, after) = inside.cut('\'')
      for code in (try escapes.strip_prefix("\\")).split('\\') { name.push(try escaped_byte(code)) }
      rest = try after
    } else if rest.strip_prefix("\\'") is some(after) {
      name.push('\'')
      rest = after
    } else if rest[0] is '\'' | '"' {
      (plain, after) = rest[1..].cut_text(rest[..1])
      name.append(system.raw_name_bytes(plain))
      rest = try after
    } else {
      return none
    }
  }

  system.decode_file_name(name)
}

fn escaped_byte(code: Str) -> u8? {
  // \a to \r stand for the bytes 7 to 13, in this order.
  if code.size == 1 and "abtnvfr".find(code[0]) is some(at) { return u8(7 + at) }
  u8.of(try code.parse_digits(8))
}

test "quotation marks come off in pairs" {
  expect strip_quotes(each("'a b'", "\"a b\"", "‘a b’", "a b")) == "a b"
  expect strip_quotes("'52 wedding") == "'52 wedding"
}

test "GNU's quoting reads back" {
  expect shell_unquote(`"Ann's.tif"`) == "Ann's.tif"
  expect shell_unquote(`'Ann'\''s "best"'`) == `Ann's "best"`
  expect shell_unquote(`'caf'$'\303\251\n''.tif'`) == "café\n.tif"
  expect shell_unquote(each("'a", "'a' 'b'", `$'\777'`)) is none
}

test "any text can be tried" (text: Text) { _ = shell_unquote(text) }
