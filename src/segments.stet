// Lists the output files that make up the simulated history.
import ./home { Home }
import ./ledger { Refused }
import ./saves { SaveId, Saves }
import ./seals { Depth }

// Whether these saves lead from the start to the last of them, each carrying on from the one
// before, and none is suspect or abandoned.
pub spec fn is_one_history(saves: Saves, ids: [SaveId]) -> Bool {
  (every id in ids { id < saves.all.size }) and every at, id in ids {
    save = saves.all[id]
    save.standing is :usable
      and save.from < save.to
      and if at == 0 {
        save.parent is none and save.from == saves.start
      } else {
        save.parent == ids[at - 1] and save.from == saves.all[ids[at - 1]].to
      }
  }
}

// The list that the operator should get for these saves.
pub spec fn lines_for(saves: Saves, ids: [SaveId], dir: Str) -> [u8] {
  id = ids.last() else return []
  save = saves.all.get(id) else return []
  lines_for(saves, ids[..ids.size - 1], dir)
    + "{save.from}\t{save.to}\t{dir.trim_suffix("/")}/{save.files.output.name}\n".bytes
}

// Returns a line for each segment, with its two times and its path, between tabs. A list with a
// hole in it would be worse than none, so this fails if any of the files is no longer as it was
// sealed.
pub fn list(saves: Saves, home: Home, depth: Depth) -> Text {
  claim if succeeds { result.bytes == lines_for(saves, saves.history(), home.dir) }

  // Each listed file has passed its check, and only a file that fails it holds the list back.
  claim if succeeds {
    every id in saves.history() {
      seals.Seal.flaw(saves.all[id].files.output, home.root, depth) returned none
    }
  }

  claim if fails { seals.Seal.flaw returned some(_) }

  var lines = ""
  for id in saves.history() {
    save = saves.all[id]
    if save.files.output.flaw(home.root, depth) is some(flaw) {
      fail Refused {
        message: "the output from time {save.from} to {save.to} is lost ({flaw}). "
          + "Put it back, or have it computed again with `longrun abandon {home.dir} {id}`",
      }
    }

    lines.add("{save.from}\t{save.to}\t{home.listed_path(save.files.output.name)}\n")
  }

  lines
}
