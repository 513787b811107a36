import system { FakeDisk }
import ./saves { Files, Standing, demote_branch }
import ./seals { Seal }

with Fs, Disk, FileInfo, FileControl = FakeDisk.new()

test "a ledger reads back as it was written" (
  from: Time,
  to: Time,
  standing: Standing,
  ending: SlotEnding,
) {
  var written = Ledger.new(from, to, 2)
  written.begin_slot(Moment.epoch())
  if from < to {
    file = Seal { name: "attempts/1/file", size: Int.max_value(), checksum: "0123" }
    id = written.saves.add(none, to, Files { restart: file, output: file })
    demote_branch(edit written.saves, id, standing)
  }

  create("r", written)
  expect load(locate("r")) == written
  _ = written.end_slot(ending)
  create("later", written)
  expect load(locate("later")) == written
}
