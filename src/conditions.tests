import ./pictures { Numbering }
import ./samples { picture }

test "a pattern with no slash matches in every folder" {
  expect Condition.named("*.tif").holds_for(picture("1950/a.tif"))
  expect Condition.named(`*.{jpg,tif}`).holds_for(picture(".hidden.tif"))
  expect Condition.named("1950/*").holds_for(picture("1950/a.tif"))
  expect not Condition.named("1960/*").holds_for(picture("1950/a.tif"))
  expect not Condition.named("*.tif").holds_for(picture("a.tif.xmp"))
  expect not is_pattern("a\\")
}

test "a range of numbers includes both ends" {
  number = each(2..=6)
  scan = Picture { ..picture("a"), numbering: Numbering { series: "#", number } }
  expect Condition.numbered(3, 5).holds_for(scan) == (number is 3 | 4 | 5)
  expect not Condition.numbered(0, 9).holds_for(picture("a"))
}

test "a file of exactly that size is neither larger nor smaller" {
  expect Condition.larger_than(999).holds_for(picture("a"))
  expect not Condition.larger_than(1000).holds_for(picture("a"))
  expect not Condition.smaller_than(1000).holds_for(picture("a"))
  expect Condition.smaller_than(1001).holds_for(picture("a"))
}

test "a file from exactly that moment counts as since, and not as before" {
  seconds = each(86_399, 86_400, 86_401)
  moment = Moment.from_seconds(seconds)
  expect Condition.modified_before(moment).holds_for(picture("a")) == (seconds == 86_401)
  expect Condition.modified_since(moment).holds_for(picture("a")) == (seconds != 86_401)
}

test "a date far in the future is after any other" {
  var scan = picture("a")
  scan.fingerprint.stamp.modified = FileTime.from_seconds(Int.max_value())
  expect Condition.modified_since(Moment.from_seconds(1 << 36)).holds_for(scan)
}
