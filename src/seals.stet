// A seal records what one of the model's files held when it was safely on disk, so that a later
// change to the file can be noticed.
import io
import json { Json }
import tasks
import xxh

// `name` is the file's path below the run's folder, so the folder can be moved.
pub data Seal { name: Name, size: Int, checksum: Text }

pub type Name = Text where is_relative(it)

pub Seal is Json

fn is_relative(name: Str) -> Bool {
  not name.contains("\0") and name.split('/').all(piece => piece is not "" | "." | "..")
}

fn path_of(dir: Path, name: Name) -> Path { dir.inside(name) else panic("a Name is relative") }

// Makes a file that the model has finished with durable, and seals it.
pub fn seal(dir: Path, name: Name) -> Seal {
  claim if succeeds {
    io.sync(path_of(dir, name)) returned _ and io.sync_parent(path_of(dir, name)) returned _
  }

  claim if succeeds {
    result.name == name and checksum_of(path_of(dir, name)) returned _
  }

  path = path_of(dir, name)
  before = stat_file(path)
  io.sync(path)
  io.sync_parent(path)
  checksum = checksum_of(path)
  if stat_file(path) != before { fail io.error(path, :changed) }
  Seal { name, size: before.size, checksum }
}

// Reading every byte can take long, so a caller may settle for the size.
pub type Depth = size | contents

// Says what's wrong with the file, or returns none if it's as it was sealed.
pub fn Seal.flaw(self, dir: Path, depth: Depth) -> Text? {
  path = path_of(dir, @name)
  is_intact = (stat_file(path).size == @size
      and (depth is :size or checksum_of(path) == @checksum)) catch e {
    return e.unquoted()
  }

  if is_intact { none } else { "{path.display()}: it has changed since it was saved" }
}

// A link could come to lead to another file, and reading a pipe could wait for ever.
fn stat_file(path: Path) -> io.Stat {
  stat = io.stat_no_follow(path) else fail io.error(path, :missing)
  if stat.kind is not :file { fail io.error(path, :not_file) }
  stat
}

fn checksum_of(path: Path) -> Text {
  var hash = xxh.Xxh64.new()
  io.open(path).read_with(chunk => {
    hash.add(chunk)

    // A restart file can be huge, and the task that watches the clock mustn't be held up.
    if not tasks.yield_now() { fail io.error(path, :canceled) }
  })

  hash.digest().hex(16)
}
