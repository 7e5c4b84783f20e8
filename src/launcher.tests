import exec { FakeExec, FakeStreams, Script, Scripts }
import system { FakeDisk }
import ./fake_tool

with Exec, Scripts = FakeExec.new(),
  Net = FakeStreams.new(),
  Fs, Disk, FileInfo, FileControl = FakeDisk.new()

test "a shell starts the tool only if env can't" {
  fake_tool.make_files(["usr/bin/env", "bin/sh"], "")
  is_env_old = each(false, true)
  Exec.register("/usr/bin/env", Script { code: if is_env_old { 125 } else { 0 } })
  Exec.register("/bin/sh", Script {})
  Exec.register("export", Script {})
  _ = start(Tool { command: ["export"], folder: "/" })
  expect Exec.calls[1][0] == if is_env_old { "/bin/sh" } else { "/usr/bin/env" }
  expect Exec.calls[1].last() == "export"
}
