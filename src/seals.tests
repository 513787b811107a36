import file_details
import system { FakeDisk }

with Fs, Disk, FileInfo, FileControl = FakeDisk.new()

fn sealed_file() -> Seal {
  io.make_folders("r/1")
  io.save("r/1/restart", "depth 42", durable: false)
  seal("r", "1/restart")
}

test "a sealed file outlasts a power cut" {
  sealed = sealed_file()
  Disk.restart(each(0..10))
  expect sealed.flaw("r", :contents) is none
}

test "a file that's cut short or removed is noticed at any depth" {
  sealed = sealed_file()
  depth = each(Depth.all)
  io.save("r/1/restart", "depth 4")
  expect sealed.flaw("r", depth) == "r/1/restart: it has changed since it was saved"
  io.remove("r/1/restart")
  expect sealed.flaw("r", depth) == "r/1/restart: no such file or folder"
}

test "a changed byte is noticed by reading the contents" {
  sealed = sealed_file()
  io.save("r/1/restart", "depth 43")
  expect sealed.flaw("r", :size) is none and sealed.flaw("r", :contents) is not none
}

test "a changed byte is noticed anywhere in a file that takes many reads" {
  var contents = List.filled(200_001, u8(0))
  io.save("restart", contents)
  sealed = seal(".", "restart")
  expect sealed.flaw(".", :contents) is none
  contents[each(0, 4095, 4096, 65_535, 65_536, 200_000)] = 1
  io.save("restart", contents)
  expect sealed.flaw(".", :contents) is not none
}

// With another checksum, every save of a run that's under way would seem to have changed.
test "a seal is the same as an earlier release's" {
  expect sealed_file() == Seal { name: "1/restart", size: 8, checksum: "2a17d96a07fe81e4" }
}

test "only a plain file can be sealed" {
  _ = sealed_file()
  file_details.make_symlink("restart", "r/1/link")
  expect seal("r", "1") fails io.Error { reason: :is_folder, .. }
  expect seal("r", "1/link") fails io.Error { reason: :link, .. }
  expect seal("r", "1/other") fails io.Error { reason: :missing, .. }
}

test "a link is followed if it stands for a folder, and never if it stands for the file" {
  for folder in ["r", "far"] { io.make_folders("./{folder}") }
  file_details.make_symlink("../far", "r/1")
  io.sync("r")
  file = each("restart", `a\..\b`)
  io.save("far/{file}", "depth 42", durable: false)
  sealed = seal("r", Name.of("1/{file}") else panic("it's relative"))
  Disk.restart(each(0..10))
  expect sealed.flaw("r", :contents) is none

  io.rename("far/{file}", "far/moved")
  file_details.make_symlink("moved", "far/{file}")
  expect sealed.flaw("r", each(Depth.all))?.contains("it's a symbolic link") == true
  expect seal("r", sealed.name) fails io.Error { reason: :link, .. }
}

test "a name can't leave the run's folder" {
  expect Name.of(each("", "/etc/passwd", "a/../../b", "a/", ".", "a\0")) is none
}

// Syncing a huge restart file can take minutes, in which the model may have to be asked to save.
test "sealing uses only the syncs that let other tasks run" {
  _ = sealed_file()
  expect Disk.sync_yielding called and Disk.sync never called and Disk.sync_parent never called
}
