// A stand-in for the export tool, and the files that it asks about.
import exec { Script, ScriptStep }
import io
import system
import ./tools { Tool }

pub fn tool() -> Tool {
  Tool { command: ["export"], folder: "/out", output_folder: "/out" }
}

pub fn make_files(files: List<Text>, folder: Str = "/out") {
  for file in files {
    path = "{folder}/{file}"
    io.make_folders(system.any_path(path.cut_last('/').0))
    io.save(system.any_path(path), "old")
  }
}

// A tool that asks about each of these names in turn.
pub fn asking(shown_names: List<Text>) -> Script {
  var steps = List<ScriptStep>()
  for name in shown_names {
    steps.append([:stdout("Overwrite {name}? [y/n] "), :read_until("\r")])
  }

  Script { steps }
}
