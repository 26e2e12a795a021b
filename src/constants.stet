// Loads the constants file as a run starts, and says why if it's refused.
import cli
import glue
import io
import ./replay
import ./stop
import ./thermal { Model, Unit }

pub data Refused { reason: Text }

// Returns each of these units that the file declares. `model` has to have been opened on `file`.
pub fn load(model: Model, file: cli.File, names: [Text]) -> Map<Text, Unit> {
  replay.load_units(model, names) catch e {
    reason = match e {
      glue.LibraryError(mistake) => mistake.message
      replay.Halt(halt) => stop.explain(halt)
      thermal.NoOrdinaryFile(_) => why_no_ordinary_file(file)
    }

    fail Refused { reason }
  }
}

// The library's process can't tell why. It's only given the path as text, and has none of this
// one's descriptors, such as /dev/stdin. So a file that it can't find may still be there.
fn why_no_ordinary_file(file: cli.File) -> Text {
  found = io.stat(file.path()) catch e { return "{e.reason}" }
  if found is none { return "No such file or directory" }
  if found?.kind == :file and file.setting().exact_bytes().utf8() is none {
    return "its path isn't UTF-8, so the library can't open it. Rename it, or give a link to it"
  }

  "the constants must be an ordinary file, and not a pipe, a device or standard input"
}
