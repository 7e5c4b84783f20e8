fn whole(name: Str) -> Mention { Mention { name, is_whole_path: true } }
fn loose(name: Str) -> Mention { Mention { name, is_whole_path: false } }
fn known(line: Str) -> Mention? { recognize(built_in(), [copy line]) }

fn custom(template: Template, lines: List<Text>) -> Mention? {
  recognize([Wording { template }], lines)
}

test "the built-in questions" {
  expect known("cp: overwrite 'out/A b.tif'?") == whole("out/A b.tif")
  expect known("mv: replace 'a', overriding mode 0444 (r--r--r--)?") == whole("a")
  expect known("gzip: a.gz already exists; do you wish to overwrite (y or n)?") == whole("a.gz")
  expect known("replace 'a'? [y]es, [n]o, [A]ll, [N]one, [r]ename:") == whole("'a'")
  expect known("[3/90] Overwrite “gran…01.tif”? [Y/n]")
    == Mention { ..loose("gran…01.tif"), longer_names: ["“gran…01.tif”"] }
  expect known("File 'a.png' already exists. Overwrite? [y/N]")
    == Mention { ..loose("a.png"), longer_names: ["'a.png'", "File 'a.png'"] }
}

test "other lines aren't questions" {
  expect known(each("", "Overwrite a.tif? [y/", "Overwrite a.tif? [y/n] skipped")) is none
  expect known(each("a.tif already exists. Skip? [y/n]", "Overwrite ? [y/n]")) is none
}

test "a name may contain the question's own words" {
  expect known("Overwrite overwrite a? [y/n] b? [y/n]") == loose("overwrite a? [y/n] b")
}

test "a template may skip text that varies" {
  expect custom(`* of *: {} (*) exists, redo? `, ["3 of 9: a (1).tif (2 MB) exists, redo?"])
    == loose("a (1).tif")
}

test "a question may take several lines" {
  template: Template = `{} is there.\nRedo?`
  expect max_lines([Wording { template }]) == 2
  expect custom(template, ["b is there.", "a is there.", "Redo?"]) == loose("a")
  expect custom(template, ["Redo?"]) is none
}

test "a template has to mark off one name" {
  expect not is_template(each("Replace?", `{} or {}?`, ` {} `, `Replace *{}?`, `Replace {}*`))
}

test "any name is read back" (name: Text) {
  expect known("replace x{name}? [y]es, [n]o, [A]ll, [N]one, [r]ename:") == whole("x{name}")
}

test "a name that begins with a question's words is also read whole" {
  expect known("profile 1.tif already exists. Replace? (y/n)")
    == Mention { ..loose("1.tif"), longer_names: ["profile 1.tif"] }
  expect known("Replace do overwrite 1.tif? [y/n]")
    == Mention { ..loose("1.tif"), longer_names: ["do overwrite 1.tif"] }
  expect known("Replace don't overwrite 1.tif? [y/n]") is none
  expect known("File /a.tif already exists. Replace? (y/n)") == loose("/a.tif")
}

test "only a known tool's own words vouch for a whole path" {
  for wording in built_in().filter(each_one => each_one.spelling != :unknown) {
    shown = if wording.spelling == :shell_quoted { `'a'\''s'` } else { "a's" }
    question = wording.template.replace("*", "0444").replace(name_mark, shown)
    for lead in ["", "/bin/", "[3/90] ", "copying..."] {
      expect known(lead + question) == whole("a's")
    }

    for lead in ["photo", "S", "raw2", "img-", "img_"] {
      expect known(lead + question) is some(Mention { name: "a's", is_whole_path: false, .. })
    }

    if wording.spelling == :shell_quoted {
      expect known(question.replace(shown, "a…z")) == loose("a…z")
    }
  }
}

test "the name that a tool meant is never cut down without being kept as a reading" {
  templates: List<Template> = [`Redo file {}?`, `Redo {} (*)?`, `Redo <{}>?`, `Redo {}?`]
  (open, close) = each(("", ""), ("'", "'"), ("“", "”"), ("<", ">"))
  meant = each("", "/") + open + each("", "file ") + "a" + each("", " (2)") + close
  shown = if each(false, true) { "\"{meant}\"" } else { meant }
  question = each(templates).replace("*", "1 MB").replace(name_mark, shown)

  mention = recognize(templates.map(template => Wording { template }), [question])
    else panic("it's a question")
  expect mention.name == meant or mention.longer_names.has(meant)
}

test "no built-in wording is known directly after a word that reverses it" {
  lead = each("Do not", "DON'T", "don’t", "[3/9] Never", "Skip", "Cannot", "Overwrite mode: not")
    + each(" ", "  ", "\t")

  // Where the name comes first, all that's before it may be part of it.
  for wording in built_in().filter(each_one => not each_one.template.starts_with(name_mark)) {
    question = wording.template.replace("*", "0444").replace(name_mark, "'a'")
    expect known(lead + question) is none
    expect custom(lead + wording.template, [lead + question])?.name == "a"
    expect recognize(built_in(), [lead, question]) == known(question)
  }
}

test "such a word reverses nothing elsewhere on the line" {
  expect known(each("b: skip. ", "Not cached: ", "knot ") + "Overwrite a? [y/n]") == loose("a")
  expect known("Overwrite do not touch? [y/n]") == loose("do not touch")
  expect known("never again already exists. Replace? (y/n)") == loose("never again")
  expect known("cp: overwrite 'do not overwrite this'?") == whole("do not overwrite this")
  expect known("replace x?don'treplace a? [y]es, [n]o, [A]ll, [N]one, [r]ename:")
    == whole("x?don'treplace a")
}
