// A stand-in for the export tool, and the files that it asks about.
import exec { FakeExec, Script, ScriptStep, Scripts }
import io
import system
import ./first_pass
import ./reviews { Review }
import ./tools { Tool }

with Exec, Scripts = FakeExec.new()

pub fn tool() -> Tool {
  Tool { command: ["export"], folder: "/out", output_folder: "/out" }
}

// Each file holds "old". A name that begins with / is a whole path.
pub fn make_files(files: List<Text>, folder: Str = "/out") {
  for file in files {
    path: Text = if file.starts_with("/") { file } else { "{folder}/{file}" }
    io.make_folders(system.any_path(path.cut_last('/').0))
    io.save(system.any_path(path), "old")
  }
}

// A tool that asks about each of these names in turn.
pub fn asking(shown_names: List<Text>) -> Script {
  var steps = List<ScriptStep>()
  for name in shown_names {
    steps.append([:stdout("Overwrite {name}? [y/n] "), :read_until("\r")])
  }

  Script { steps }
}

// Returns the review from a first pass that asks about these names.
pub fn collected(shown_names: List<Text>, options: Tool = tool()) -> Review {
  Exec.register_once("export", asking(shown_names))
  first_pass.collect(options).0
}
