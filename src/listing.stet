// Lays out a review for its owner to read.
must only panic explicitly

import printf
import shlex
import unicode
import zone { Zone }
import ./decisions
import ./phrases
import ./pictures { Answer, Picture }
import ./reviews { Review }

// A command that names hundreds of files is shown only this far.
const max_command_bytes = 160

// The answer that a picture is due to get, unless it has been replaced.
type Status = due(Answer) | done

type Row { picture: Picture, status: Status, reason: Text }
type Group { title: Text, rows: List<Row> }

// `changes` says, by path, why a file can no longer be replaced whatever was decided.
pub fn whole_list(review: Review, changes: Map<Text, Text>, local: Zone) -> Text {
  claim before grouped(rows) { rows == rows_of(review, changes) }

  rows = rows_of(review, changes)
  sections: List<Text> = [heading(review)]
    + grouped(rows).map(group => group.text(local))
    + [unclear_section(review), rules_section(review, local), totals(review, rows)]

  sections.filter(section => not section.is_empty()).join("\n")
}

// Just the end of the list.
pub fn summary(review: Review, changes: Map<Text, Text>, local: Zone) -> Text {
  rules_section(review, local) + totals(review, rows_of(review, changes))
}

// The pictures that a refresh has added to the earlier review, and those that it has dropped.
pub fn added_and_dropped(earlier: Review, review: Review, changes: Map<Text, Text>) -> Text {
  added = review.pictures.filter_map((path, picture) => {
    if earlier.pictures.has(path) { none } else { some(row_of(path, picture, review, changes)) }
  })

  var dropped = List<List<Text>>()
  for path, picture in earlier.pictures {
    if not review.pictures.has(path) { dropped.push([picture.name]) }
  }

  answers_table("Added", added) + titled_table("Dropped", dropped.sorted())
}

// The pictures whose answer a refresh has changed by giving them another number.
pub fn new_answers(earlier: Review, review: Review, changes: Map<Text, Text>) -> Text {
  var turned = List<Row>()
  for path, picture in review.pictures {
    was = earlier.pictures.get(path) else continue

    // Losing a picture or finding it again can change its answer too, whatever its number is.
    if was.is_found != picture.is_found { continue }
    row = row_of(path, picture, review, changes)
    if row.status != row_of(path, was, earlier, changes).status { turned.push(row) }
  }

  answers_table("seefirst: these are now in another series, which changes their answers", turned)
}

fn answers_table(title: Str, rows: [Row]) -> Text {
  cells: List<List<Text>> = rows
    .sorted_by(row => row.picture.name[..])
    .map(row => [row.status.word(), row.picture.name, row.reason])
  titled_table(title, cells)
}

// File names may hold anything, so they mustn't reach the terminal as they are.
pub fn line(text: Str) -> Text { printf.replace_control_chars(text) + "\n" }

// Returns a title with an indented table below it, or nothing if there are no rows.
pub fn titled_table(title: Str, rows: [List<Text>], alignments: [unicode.Align] = []) -> Text {
  if rows.is_empty() { return "" }
  line(title) + unicode.format_table(rows, alignments).lines().map(row => line("  {row}")).join("")
}

fn rows_of(review: Review, changes: Map<Text, Text>) -> List<Row> {
  // Each picture has one row. If it's replaced, that has the verdict that its yes had. Otherwise,
  // it has the verdict that `apply` goes by, or a no for a change to its file. The verdict
  // :not_found is shown even if the file has changed.
  claim result.size == review.pictures.size
  claim every at, entry in review.pictures.entry_list() {
    row = result[at]
    verdict = decisions.settle(entry.value, review.rules)
    row.picture == entry.value
      and if review.replaced.get(entry.key) is some(replacement) {
        row.status == :done and row.reason == phrases.for_replaced(replacement.verdict)
      } else if verdict != :not_found and changes.get(entry.key) is some(reason) {
        row.status == :due(:no) and row.reason == reason
      } else {
        row.status == :due(verdict.answer()) and row.reason == phrases.for_verdict(verdict)
      }
  }

  review.pictures.map((path, picture) => row_of(path, picture, review, changes))
}

fn row_of(path: Text, picture: Picture, review: Review, changes: Map<Text, Text>) -> Row {
  if review.replaced.get(path) is some(replacement) {
    return Row { picture, status: :done, reason: phrases.for_replaced(replacement.verdict) }
  }

  verdict = decisions.settle(picture, review.rules)
  if verdict != :not_found and changes.get(path) is some(reason) {
    return Row { picture, status: :due(:no), reason }
  }

  Row { picture, status: :due(verdict.answer()), reason: phrases.for_verdict(verdict) }
}

fn Status.word(self) -> Text {
  match self {
    :due(answer) => answer.name
    :done => "done"
  }
}

// Returns each series in the order of its numbers, and then the files that stand alone.
fn grouped(rows: [Row]) -> List<Group> {
  var by_series = Map<Text, List<(Int, Row)>>(), alone = List<Row>()
  for row in rows.sorted_by(row => row.picture.name[..]) {
    match row.picture.numbering {
      some(place) => by_series.get_or_insert(place.series, []).push((place.number, row))
      none => alone.push(row)
    }
  }

  var groups = List<Group>()
  for series, numbered in by_series {
    members = numbered.sorted_by(((number, _)) => number).map(((_, row)) => copy row)
    if members.size == 1 {
      alone.append(members)
      continue
    }

    numbers = phrases.number_ranges(numbered.map(((number, _)) => number))
    groups.push(Group { title: "Series {series}, numbered {numbers}", rows: members })
  }

  title = if groups.is_empty() { "Files" } else { "Other files" }
  groups.push(Group { title, rows: alone.sorted_by(row => row.picture.name[..]) })
  groups
}

fn Group.text(self, local: Zone) -> Text {
  size = phrases.total_size(@rows.map(row => row.picture.fingerprint.stamp.size))
  title = "{@title} ({phrases.file_count(@rows.size)}, {size})"
  titled_table(title, @rows.map(row => row.cells(local)), [:left, :left, :right])
}

fn Row.cells(self, local: Zone) -> List<Text> {
  claim result is [answer, name, _, _, reason]
    and answer == (if @status is :due(due) { due.name } else { "done" })
    and name == @picture.name
    and reason == @reason

  stamp = @picture.fingerprint.stamp
  date = local.format("%Y-%m-%d %H:%M", stamp.modified.moment())
  [@status.word(), @picture.name, phrases.size(stamp.size), date, @reason]
}

fn heading(review: Review) -> Text {
  tool = review.tool
  command = tool.command.map(word => shlex.quote(word)).join(" ")
  cut_mark = if command.size > max_command_bytes { "…" } else { "" }
  var text = line("Tool:   {command.first_bytes(max_command_bytes)}{cut_mark}")
  text += line("Folder: {tool.base_folder()}")
  if review.lacks_folder() {
    text += line(
      "A file whose folder isn't known is never replaced, so collect again with --in, or with --whole-names if the names are paths from the tool's working folder."
    )
  }

  if not review.is_complete {
    text += line("The tool didn't finish, so it may have more questions than these.")
  }

  text
}

fn unclear_section(review: Review) -> Text {
  rows: List<List<Text>> =
    review.unclear.map((question, doubt) => ["no", question.name, phrases.for_doubt(doubt)])
  titled_table("Always declined", rows)
}

fn rules_section(review: Review, local: Zone) -> Text {
  var rows = List<List<Text>>()
  for rule in review.rules {
    covered = phrases.file_count(review.pictures.count((_, picture) => rule.covers(picture)))
    rows.push([
      "{rule.number}",
      rule.answer.name,
      phrases.for_rule(rule, local),
      "covers {covered}",
    ])
  }

  titled_table("Rules", rows, [:right])
}

fn totals(review: Review, rows: [Row]) -> Text {
  to_replace = rows.count(row => row.status == :due(:yes))
  to_keep = rows.count(row => row.status == :due(:no))
  done = rows.count(row => row.status == :done)
  replaced = if done == 0 { "" } else { ", {done} replaced" }
  unclear = if review.unclear.is_empty() { "" } else { ", {review.unclear.size} always declined" }
  line("{to_replace} to replace, {to_keep} to keep{replaced}{unclear}.")
}
