// Lists the output files that make up the simulated history.
import ./ledger { Refused }
import ./saves { Saves }
import ./seals { Depth }

// Returns a line for each segment, with its two times and its path, between tabs. The paths begin
// with `dir_name`. A list with a hole in it would be worse than none, so this fails if any of the
// files is no longer as it was sealed.
pub fn list(saves: Saves, dir: Path, dir_name: Str, depth: Depth) -> Text {
  var lines = ""
  for id in saves.history() {
    save = saves.all[id]
    if save.files.output.flaw(dir, depth) is some(flaw) {
      fail Refused {
        message: "the output from time {save.from} to {save.to} is lost ({flaw}). "
          + "Put it back, or have it computed again with `longrun abandon {dir_name} {id}`",
      }
    }

    lines.add("{save.from}\t{save.to}\t{dir_name.trim_suffix("/")}/{save.files.output.name}\n")
  }

  lines
}
