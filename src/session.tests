// The fake disk has no /proc, so these cover a tool whose threads can't be seen. The scripts in
// test/ cover the rest.
import exec { FakeExec, FakeStreams, Script, ScriptStep, Scripts }
import system { FakeDisk }

with Exec, Scripts = FakeExec.new(),
  Net = FakeStreams.new(),
  Fs, Disk, FileInfo, FileControl = FakeDisk.new()

fn start_tool(steps: List<ScriptStep>) -> Session {
  Exec.register("export", Script { steps, code: 3 })
  Session.start(Tool { command: ["export"], folder: "/" })
}

test "a question is answered once it's complete" {
  var running =
    start_tool([:stdout("Overwrite a"), :sleep(1s), :stdout(".tif? [y/n] "), :read_until("n")])
  expect running.next() == :asked(Question { name: "a.tif", folder: "/", reach: :unknown })
  expect running.answer(:no, "")
  expect Exec.stdin_of(0) == "n\r"
  expect running.next() == :ended(:exited(3))
}

test "a line of a log isn't answered" {
  var running = start_tool([:stdout("Overwrite a.tif? [y/n]\n"), :sleep(20s)])
  expect running.next() == :ended(:exited(3))
}

test "nothing is typed once the tool has moved on to another question" {
  var running = start_tool([
    :stdout("Overwrite a? [y/n] "),
    :sleep(1s),
    :stdout("\nOverwrite b? [y/n] "),
    :read_until("n"),
  ])
  expect running.next() is :asked(Question { name: "a", .. })
  _ = tasks.sleep(2s)
  expect not running.answer(:yes, "")
  expect Exec.stdin_of(0) == ""
  expect running.next() is :asked(Question { name: "b", .. })
}

fn is_recognized(template: wordings.Template, printed: Str) -> Bool {
  Exec.register("export", Script { steps: [:stdout(printed), :sleep(1s)] })
  var running = Session.start(Tool { command: ["export"], folder: "/", templates: [template] })
  running.next() is :asked(Question { name: "a.tif", .. })
}

test "a question may have a blank line in it" {
  expect is_recognized(`Found {}\n\nRedo?`, "Found a.tif\n\nRedo? ")
}

test "a wording that's copied from the screen is recognized, however it's spaced" {
  layout =
    each("", "\n") + `Found {}` + each("\n", " \n", "\n \n", "\n\n\n  ") + each("Redo?", "Redo? ")
  expect is_recognized(layout.replace("\n", `\n`), layout.replace(`{}`, "a.tif"))
}
