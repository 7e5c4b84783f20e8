import ./decisions { Rule }
import ./names { Question }
import ./replacements { Replacement }
import ./samples { review_of }

test "the list groups series, and says what settled each picture" {
  var review =
    review_of(["scan_10.tif", "gran.tif", "scan_9.tif", "scan_2.tif", "page1.jpg", "a.tif"])
  review.rules = [
    Rule { number: 1, answer: :yes, conditions: [:named("*.tif"), :larger_than(5)] },
    Rule { number: 3, answer: :no, conditions: [:numbered(9, 10)] },
  ]
  review.pictures["/out/scan_10.tif"].choice = :yes
  review.unclear[Question { name: "s…f", folder: "/out", reach: :around }] =
    :ambiguous(2, ["scan_2.tif", "scan_9.tif"])

  expect whole_list(review, Map.of_pairs([("/out/a.tif", "changed")]), Zone.new_utc()) == """
    Tool:   export
    Folder: /out

    Series scan_#.tif, numbered 2, 9-10 (3 files, 3.0 kB)
      yes  scan_2.tif   1.0 kB  1970-01-02 00:00  rule 1
      no   scan_9.tif   1.0 kB  1970-01-02 00:00  conflict: yes by rule 1, no by rule 3
      yes  scan_10.tif  1.0 kB  1970-01-02 00:00  your choice

    Other files (3 files, 3.0 kB)
      no   a.tif      1.0 kB  1970-01-02 00:00  changed
      yes  gran.tif   1.0 kB  1970-01-02 00:00  rule 1
      no   page1.jpg  1.0 kB  1970-01-02 00:00  undecided

    Always declined
      no  s…f  could be 2 files: scan_2.tif, scan_9.tif

    Rules
      1  yes  named '*.tif', larger than 5 B  covers 5 files
      3  no   numbered 9-10                   covers 2 files

    3 to replace, 3 to keep, 1 always declined.

    """
}

test "a name can't forge a row or control the terminal" {
  listed = whole_list(review_of(["a\n  yes\u{1b}[2J"]), Map(), Zone.new_utc())
  expect not listed.contains("\n  yes") and not listed.contains("\u{1b}")
}

test "any date that a disk can hold is listed" {
  var review = review_of(["a"])
  review.pictures["/out/a"].fingerprint.stamp.modified.seconds =
    each(Int.min_value(), Int.max_value())
  expect whole_list(review, Map(), Zone.new_utc()).contains("undecided")
}

test "a damaged review's sizes and numbers are listed too" {
  var review = review_of(["a1", "a2"])
  review.pictures["/out/a1"].fingerprint.stamp.size = Int.max_value()
  review.pictures["/out/a1"].numbering = pictures.Numbering {
    series: "a#",
    number: Int.min_value(),
  }

  expect whole_list(review, Map(), Zone.new_utc())
    .contains("numbered -9223372036854775808, 2 (2 files, too large to add up)")
}

test "a replaced picture keeps the reason that its yes had, and is counted apart" {
  var review = review_of(["a.tif", "b.tif"])
  review.rules = [Rule { number: 2, answer: :yes, conditions: [:named("*")] }]
  review.replaced["/out/a.tif"] = Replacement { verdict: :ruled(:yes, [1]) }
  review.pictures["/out/a.tif"].choice = each(none, some(Answer.yes), some(Answer.no))
  review.unclear[Question { name: "c", folder: "/out", reach: :below }] = :not_found

  expect whole_list(review, Map.of_pairs([("/out/a.tif", "changed")]), Zone.new_utc()).ends_with("""
    Files (2 files, 2.0 kB)
      done  a.tif  1.0 kB  1970-01-02 00:00  replaced: rule 1
      yes   b.tif  1.0 kB  1970-01-02 00:00  rule 2

    Always declined
      no  c  no such file was found

    Rules
      2  yes  named '*'  covers 2 files

    1 to replace, 0 to keep, 1 replaced, 1 always declined.

    """)
}
