const files: List<Text> = [
  "1950/cover.tif", "1960/cover.tif", "gran_wedding_01.tif", "gran_birthday_01.tif",
  "gran_wedding_02.tif", "a[1]*.tif",
]

fn ask(name: Str, reach: Reach = :around) -> Question {
  Question { name, folder: "/home/gran/out", reach }
}

fn search(name: Str, reach: Reach = :around) -> Search {
  ask(name, reach).search() else panic("it can be searched for")
}

test "a shortened name that fits one file stands for it" {
  name = each(
    "gran…02.tif",
    "gran_w...2.tif",
    "gran~02.tif",
    "…_02.tif",
    "gran_wedding_02....tif",
    "~/out/gran_wedding_02.tif",
    "out/g…2…",
  )
  expect search(name).only_match(files) == "gran_wedding_02.tif"
}

test "a shortened name that fits two files stands for neither" {
  expect search("gran…01.tif").only_match(files) fails :ambiguous(2, [
    "gran_birthday_01.tif", "gran_wedding_01.tif",
  ])
}

test "a name that lacks its folder is shortened too" {
  expect search("cover.tif").only_match(files) fails :ambiguous(2, _)
  expect search("1960/cover.tif").only_match(files) == "1960/cover.tif"
  expect search("over.tif").only_match(files) fails :not_found
}

test "a file that's really named like a shortened one doesn't settle the doubt" {
  expect search("a...z").only_match(["a...z", "abcz"]) fails :ambiguous(2, _)
}

test "what's left of a name may be the start of its folder's" {
  expect search("ou…01.tif").only_match(["outing_01.tif", "gran_01.tif"]) fails :ambiguous(2, _)
}

test "a name may begin with either path to its folder" {
  question = Question { ..ask(each("al…/a.tif", "ou…/a.tif"), :below), folder_route: "/album" }
  found = question.search() else panic("it can be searched for")
  expect found.only_match(["a.tif", "b.tif"]) == "a.tif"
  expect found.only_match(["a.tif", "alps/a.tif"]) fails :ambiguous(2, _)
}

test tidy {
  "/a/./b//c/" => "/a/b/c"
  "/a/b/../c"  => "/a/c"
  "/.."        => "/"
}

test "a name isn't a pattern" {
  expect search("a[1]*.tif").only_match(files) == "a[1]*.tif"
  expect search("gran*02.tif").only_match(files) fails :not_found
}

test "a name that says where it starts is looked for there" {
  expect ask("../a.tif").whole_path() == "/home/gran/out/../a.tif"
  expect ask("a….tif", :exact).whole_path() == "/home/gran/out/a….tif"
  expect ask(each("a.tif", "/mnt/a….tif")).whole_path() is none
  expect search("/mnt/disk/ph…/a.tif").root == "/mnt/disk"
  expect ask("/m…/a.tif").search() is none
  expect search(each("/ho…02.tif", "../out/gran…02.tif"), :below).only_match(files)
    == "gran_wedding_02.tif"
}

test "a namesake in another folder, or a longer name, isn't the same question again" {
  first = ask("1.tif", :exact)
  expect Question { ..first, is_out_of_turn: each(false, true) }.repeats(first)
  expect not Question { ..first, folder: "/other" }.repeats(first)
  expect not Question {
    ..first,
    rivals: [Reading { name: "profile 1.tif", reach: :exact }],
  }.repeats(first)
}

table Letter | text: Str {
  a          | "a"
  accent     | "é"
  dot        | "."
  folder     | "d/"
  tilde      | "~"
  star       | "*"
  backslash  | "\\"
}

fn spell(letters: [Letter]) -> Text { letters.map(letter => letter.text).join("") }

test "a name fits its file, whichever part is left out" (
  head: List<Letter>,
  hidden: List<Letter>,
  tail: List<Letter>,
) {
  for mark in ["…", "...", "~"] {
    expect search("{spell(head)}{mark}{spell(tail)}").fits(spell(head + hidden + tail))
  }
}
