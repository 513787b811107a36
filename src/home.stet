// The folder that DIR named when the command began. A link may be repointed at any time, or the
// folder moved away, so that the same path leads to another run.
import io
import system

pub type Home {
  pub readonly given: Path,
  // This has no link in it, so it leads elsewhere only if a folder is moved.
  pub readonly path: Path,
  identity: io.Stat,
}

// Returns none if there's nothing there.
pub fn find(dir: Str) -> Home? {
  given = path_of(dir)
  identity = try io.stat(given)
  Home { given, path: if has_link(dir) { path_of(io.real_path(given)) } else { given }, identity }
}

pub fn path_of(dir: Str) -> Path { system.any_path(dir) }

// A path with no link is kept as it was spelled, since messages show it.
fn has_link(dir: Str) -> Bool {
  var prefix = ""
  for name in dir.split('/') {
    prefix += name
    if name != "" and io.stat_no_follow(path_of(prefix))?.kind == :link { return true }
    prefix += "/"
  }

  false
}

// Fails unless `path` still leads here. Call it after reading or opening something by that path,
// and before relying on it.
pub fn Home.confirm(self) { @confirm_at(@path) }

// The same for DIR itself, which printed paths begin with.
pub fn Home.confirm_given(self) { @confirm_at(@given) }

fn Home.confirm_at(self, path: Path) {
  found = io.stat(path) else fail io.error(path, :missing)
  if not found.is_same_file(@identity) { fail @displaced() }
}

pub fn Home.displaced(self) -> io.Error {
  io.Error {
    path: "{@given.display()} (it no longer holds the run that this command began with)",
    reason: :changed,
  }
}
