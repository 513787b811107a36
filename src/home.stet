// The folder that DIR named when the command began. A link may be repointed at any time, or the
// folder moved away, so that the same path leads to another run.
import io
import system

pub type Home {
  // DIR, as the operator wrote it. It's only for what they're shown.
  pub readonly dir: Text,
  // The path by which the run's files are reached. It has no link in it, so it leads elsewhere only
  // if a folder is moved.
  pub readonly root: Path,
  identity: io.Stat,
}

// Returns none if there's nothing there.
pub fn find(dir: Str) -> Home? {
  claim if succeeds and result is some(home) { home.dir == dir }

  path = path_of(dir)
  identity = try io.stat(path)
  Home { dir, root: if has_link(dir) { path_of(io.real_path(path)) } else { path }, identity }
}

pub fn path_of(dir: Str) -> Path { system.any_path(dir) }

// DIR, for a message.
pub fn display(dir: Str) -> Text { path_of(dir).display() }

// The path to print for one of the run's files.
pub fn Home.listed_path(self, name: Str) -> Text { "{@dir.trim_suffix("/")}/{name}" }

// A path with no link is kept as it was spelled, since messages show it.
fn has_link(dir: Str) -> Bool {
  var prefix = ""
  for name in dir.split('/') {
    prefix += name
    if name != "" and io.stat_no_follow(path_of(prefix))?.kind == :link { return true }
    prefix += "/"
  }

  false
}

// Fails unless `root` still leads here. Call it after reading or opening something by that path,
// and before relying on it.
pub fn Home.confirm(self) { @confirm_at(@root) }

// The same for DIR itself, which printed paths begin with.
pub fn Home.confirm_given(self) { @confirm_at(path_of(@dir)) }

fn Home.confirm_at(self, path: Path) {
  found = io.stat(path) else fail io.error(path, :missing)
  if not found.is_same_file(@identity) { fail @displaced() }
}

pub fn Home.displaced(self) -> io.Error {
  io.Error {
    path: "{display(@dir)} (it no longer holds the run that this command began with)",
    reason: :changed,
  }
}
