// A seal records what one of the model's files held when it was safely on disk, so that a later
// change to the file can be noticed.
import io
import json { Json }
import system
import tasks
import xxh

// `name` is the file's path below the run's folder, so the folder can be moved.
pub data Seal { name: Name, size: Int, checksum: Text }

pub type Name = Text where is_relative(it)

pub Seal is Json

fn is_relative(name: Str) -> Bool {
  not name.contains("\0") and name.split('/').all(piece => piece is not "" | "." | "..")
}

pub fn Seal.folder(self) -> Str { @name.cut_last('/').0 }

// The operator may have moved any folder on the way to another disk, and left a link.
fn folder_of(root: Path, name: Name) -> Path {
  (folder, some(_)) = name.cut_last('/') else return root
  root.inside(folder)?.any_links() else panic("a Name is relative")
}

fn file_of(name: Name) -> Str { name.cut_last('/').1 else name }

fn path_of(root: Path, name: Name) -> Path {
  folder_of(root, name).inside(file_of(name)) else panic("a Name is relative")
}

spec fn checksum_for(contents: [u8]) -> [u8] { xxh.xxh64_spec(contents, 0).hex(16).bytes }

spec fn was_seen_with_size(path: Path, size: Int) -> Bool {
  any io.stat_no_follow(asked) returned some(stat) {
    asked == path and stat.kind is :file and stat.size == size
  }
}

// Makes a file that the model has finished with durable, and seals it.
pub fn seal(root: Path, name: Name) -> Seal {
  claim if succeeds {
    io.sync(path_of(root, name)) returned _ and io.sync_parent(path_of(root, name)) returned _
  }

  claim if succeeds {
    result.name == name and checksum_of(path_of(root, name)) returned _
  }

  // The seal holds the file's size, and the checksum of every byte in it.
  claim never uses files except [files.read, io.sync, io.sync_parent]
  claim if succeeds { was_seen_with_size(path_of(root, name), result.size) }
  claim every contents: List<u8> {
    if succeeds and io.holds(path_of(root, name).display(), contents) {
      result.checksum.bytes == checksum_for(contents)
    }
  }

  path = path_of(root, name)
  before = stat_file(path)
  io.sync(path)
  io.sync_parent(path)
  checksum = checksum_of(path)
  if stat_file(path) != before { fail io.error(path, :changed) }
  Seal { name, size: before.size, checksum }
}

// Reading every byte can take long, so a caller may settle for the size.
pub type Depth = size | contents

// Says what's wrong with the file, or returns none if it's as it was sealed.
pub fn Seal.flaw(self, root: Path, depth: Depth) -> Text? {
  claim never uses files except [files.read]

  // A file passes only if it has the sealed size, and when it's read, the sealed checksum.
  claim if result is none { was_seen_with_size(path_of(root, @name), @size) }
  claim every contents: List<u8> {
    if result is none
        and depth is :contents
        and io.holds(path_of(root, @name).display(), contents) {
      @checksum.bytes == checksum_for(contents)
    }
  }

  // One that has both, and can be read, always passes.
  claim every contents: List<u8> {
    if was_seen_with_size(path_of(root, @name), @size)
        and checksum_of never failed _
        and io.holds(path_of(root, @name).display(), contents)
        and @checksum.bytes == checksum_for(contents) {
      result is none
    }
  }

  path = path_of(root, @name)
  is_intact = (stat_file(path).size == @size
      and (depth is :size or checksum_of(path) == @checksum)) catch e {
    return e.unquoted()
  }

  if is_intact { none } else { "{path.display()}: it has changed since it was saved" }
}

// Whether there's a plain file of the sealed size. This fails if it can't tell.
pub fn Seal.is_there(self, root: Path) -> Bool {
  claim if succeeds { result == was_seen_with_size(path_of(root, @name), @size) }

  size = stat_file(path_of(root, @name)).size catch error {
    if error.reason is :missing | :link | :is_folder | :not_file | :not_folder { return false }
    fail error
  }

  size == @size
}

// The folder that some sealed files are in. It stays the same one, wherever its path comes to lead.
pub type OpenFolder { pub readonly name: Text, handle: io.Folder }

pub fn Seal.open_folder(self, root: Path) -> OpenFolder {
  claim before io.Folder.open_to_edit(path) { path == folder_of(root, @name) }
  claim if succeeds { result.name == @folder() }

  OpenFolder { name: @folder(), handle: io.Folder.open_to_edit(folder_of(root, @name)) }
}

// Deletes the file, or returns false if it's no longer there at its sealed size. Until its folder
// is synced, a power cut may bring it back, as if a kill had come just before this.
pub fn Seal.delete(self, root: Path, folder: OpenFolder) -> Bool {
  require folder.name == @folder()
  claim never uses files except [files.read, io.Folder.remove]
  claim before io.Folder.remove(_, file, _) {
    file == file_of(@name) and was_seen_with_size(path_of(root, @name), @size)
  }

  if not @is_there(root) { return false }
  folder.handle.remove(file_of(@name), durable: false) catch error {
    if @is_there(root) { fail error }  // A removal can take effect and still report an error.
  }

  true
}

pub fn Seal.sync_folder(self, root: Path) { io.sync_parent(path_of(root, @name)) }

// A link could come to lead to another file, and reading a pipe could wait for ever.
fn stat_file(path: Path) -> io.Stat {
  stat = io.stat_no_follow(path) else fail io.error(path, :missing)
  match stat.kind {
    :file => stat
    :link => fail io.error(path, :link)
    :folder => fail io.error(path, :is_folder)
    else => fail io.error(path, :not_file)
  }
}

fn checksum_of(path: Path) -> Text {
  claim never uses files except [files.read]
  claim every contents: List<u8> {
    if succeeds and io.holds(path.display(), contents) { result.bytes == checksum_for(contents) }
  }

  var input = io.reader(path), hash = xxh.Xxh64.new()
  spec empty = hash
  while input.fill(1) > 0 {
    invariant input.name == path.display() and input.end == system.no_limit

    // Adding the rest of the file would give the hash of all of it.
    invariant every contents: List<u8> {
      if io.holds(path.display(), contents) {
        input.position() <= contents.size
          and hash.hash_after(contents[input.position()..]) == empty.hash_after(contents)
      }
    }

    spec was = hash
    spec at = input.position()
    hash.add(input.buffered())
    prove every contents: List<u8> {
      if io.holds(path.display(), contents) {
        at + input.buffered().size <= contents.size
          and hash.hash_after(contents[at + input.buffered().size..])
            == was.hash_after(contents[at..])
      }
    } by {
      xxh.adds_concatenate64(was, hash, input.buffered(), contents[at + input.buffered().size..])
    }

    input.skip(input.buffered().size)

    // A restart file can be huge, and the task that watches the clock mustn't be held up.
    if not tasks.yield_now() { fail io.error(path, :canceled) }
  }

  prove every contents: List<u8> { empty.hash_after(contents) == xxh.xxh64_spec(contents, 0) } by {
    xxh.new_matches_spec64(empty, 0, contents)
  }

  hash.digest().hex(16)
}
