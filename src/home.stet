// The folder that DIR named when the command began. A link may be repointed at any time, or the
// folder moved away, so that the same path leads to another run. So a command keeps to its own
// run by putting each step inside one of these, which fail if another has taken its place:
//
// - `reading`, if the step reads or opens something by its path. The check comes afterward, and
//   vouches for what the step returned. A failure isn't checked, so return one that you'll act on.
// - `writing`, if it makes or changes something by its path. The check comes first.
// - `showing`, if it makes the text of a list or a status, whose paths lead through DIR.
//
// Use those of `ledger.Run` if you hold one, since they also notice a ledger that was replaced. A
// step through a folder that's already open needs none, and `Run.commit` checks for itself.
import io
import system

pub type Home {
  // DIR, as the operator wrote it. It's only for what they're shown.
  pub readonly dir: Text,
  // The path by which the run's files are reached. It has no link in it, so it leads elsewhere only
  // if a folder is moved.
  pub readonly root: Path,
  identity: io.Stat,
}

// Returns none if there's nothing there.
pub fn find(dir: Str) -> Home? {
  claim if succeeds and result is some(home) { home.dir == dir }

  path = path_of(dir)
  identity = try io.stat(path)
  Home { dir, root: if has_link(dir) { path_of(io.real_path(path)) } else { path }, identity }
}

pub fn path_of(dir: Str) -> Path { system.any_path(dir) }

// DIR, for a message.
pub fn display(dir: Str) -> Text { path_of(dir).display() }

// The path to print for one of the run's files.
pub fn Home.listed_path(self, name: Str) -> Text { "{@dir.trim_suffix("/")}/{name}" }

// A path with no link is kept as it was spelled, since messages show it.
fn has_link(dir: Str) -> Bool {
  var prefix = ""
  for name in dir.split('/') {
    prefix += name
    if name != "" and io.stat_no_follow(path_of(prefix))?.kind == :link { return true }
    prefix += "/"
  }

  false
}

pub fn Home.reading<T, E>(self, step: fn() -> T fails E) -> T {
  found = step()
  @confirm()
  found
}

// A failure is checked too, since its message may advise a command on DIR.
pub fn Home.showing<E>(self, step: fn() -> Text fails E) -> Text {
  text = step() catch failure {
    @confirm_at(path_of(@dir))
    fail failure
  }

  @confirm_at(path_of(@dir))
  text
}

// Fails unless `root` still leads here.
pub fn Home.confirm(self) { @confirm_at(@root) }

fn Home.confirm_at(self, path: Path) {
  found = io.stat(path) else fail io.error(path, :missing)
  if not found.is_same_file(@identity) { fail @displaced() }
}

pub fn Home.displaced(self) -> io.Error {
  io.Error {
    path: "{display(@dir)} (it no longer holds the run that this command began with)",
    reason: :changed,
  }
}
