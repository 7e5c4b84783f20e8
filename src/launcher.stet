// Starts the tool on a pseudo-terminal.
import error
import exec
import io
import system
import ./screen
import ./tools { CommandLine, Tool }

// How long the tool has to clean up, once it's told to stop.
pub const stop_grace = 5s

pub fn start(tool: Tool) -> exec.Child {
  options = exec.Start {
    input: :terminal,
    output: :terminal,
    error: :terminal,
    input_permit: exec.any_input(),
    terminal_modes: exec.TerminalModes {},
    rows: screen.rows,
    columns: screen.columns,
    folder: system.any_path(tool.folder),
    // What the tool leaves running may still be writing a picture, so it's waited for.
    group: :tree(Duration.from_ms(Int.max_value())),
    // If this program is killed, the tool still gets a chance to clean up a half-written file.
    parent_death_signal: :term,
    ends_group: :after(stop_grace),
  }

  program = tool.command[0]
  words = without_hangups(tool.command, options)
  match exec.start(exec.any_program(words[0], words[1..]), options) {
    :started(started) => started
    :not_runnable => fail error.other("can't run {program}: it isn't a program")
    :failed(cause) => fail error.other("can't run {program} in {tool.folder}: {cause}")
  }
}

// When a terminal's first process ends, Linux sends SIGHUP to those that it left at work. So the
// tool is started by a program that ignores that signal, if the system has one. A shell is the last
// resort, since it may drop or change variables.
fn without_hangups(command: CommandLine, options: exec.Start) -> CommandLine {
  // A tool that can't be run is started directly, for an error that says why.
  exec.check_exists(exec.any_program(command[0]), options) catch _ { return command }

  // env would take a program with = in its name for a variable, so nice passes the command on.
  launcher: CommandLine = ["/usr/bin/env", "--ignore-signal=HUP", "/usr/bin/nice"]
  if succeeds_quietly(launcher) { return launcher + ["-n", "0", "--"] + command }
  if not (io.exists("/bin/sh") catch _ { false }) { return command }

  io.print_error(
    "seefirst: env --ignore-signal doesn't work here, so the tool is started through /bin/sh, which may drop exported functions and variables with names like out-dir"
  )
  shell: List<Text> = ["/bin/sh", "-c", `trap '' HUP; exec "$@"`, "seefirst"]
  shell + command
}

fn succeeds_quietly(words: CommandLine) -> Bool {
  if not (io.exists(system.any_path(words[0])) catch _ { false }) { return false }
  :started(child) = exec.start(exec.any_program(words[0], words[1..])) else return false
  exec.wait_for_end(child) is :exited(0)
}
