fn describe(names: List<Text>) -> Text {
  numberings(names)
    .map(found => found.map(place => "{place.series} {place.number}") else "-")
    .join(", ")
}

test "padding doesn't split a series" {
  expect describe(["a9.tif", "a010.tif", "cover.tif"]) == "a#.tif 9, a#.tif 10, -"
}

test "the number that varies is the one that counts" {
  expect describe(["1952_01_600dpi.tif", "1952_02_600dpi.tif", "x1_y2"])
    == "1952_#_600dpi.tif 1, 1952_#_600dpi.tif 2, x1_y# 2"
}

test "digits in a folder or an extension aren't a picture's number" {
  expect describe(["1950/a.cr2", "v1.0/é3"]) == "-, v1.0/é# 3"
}

test "a run of digits that's too long for a number is just text" {
  expect describe(["a123456789012345678901234567890.tif"]) == "-"
}

test "any names can be grouped" (names: List<Text>) { expect numberings(names).size == names.size }
