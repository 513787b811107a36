// Follows the report of a running model, and enters each save in the ledger.
import io
import tasks
import ./attempt_files { AttemptFiles }
import ./backlog { Backlog }
import ./deadline { Deadline }
import ./ledger { Run }
import ./losses { loses_nothing, loses_only_overwritten }
import ./report_file { ReportFile }
import ./reports { Announced, Breach, Reader }
import ./saves { Files, SaveId, Saves, Time }
import ./seals { Name, Seal }
import ./views

// The model broke its side of the bargain, or reported a file that can't be sealed.
pub data BadReport { explanation: Text }

// A save that couldn't be sealed, by no fault of the model's.
pub data Dropped { time: Time, cause: DropCause }
pub type DropCause = too_late | displaced

pub type Recorder {
  pub readonly report: ReportFile,
  folder: Text,  // where the model writes, below the run's folder
  reader: Reader,
  pub readonly bytes_read: Size = 0,
  pub readonly tip: SaveId?,        // the parent of the next save
  pub readonly first_save: SaveId,  // Those before this one were made by other attempts.
  read_error: io.Error? = none,     // that of the latest read of the report, if it failed
  pub readonly first_dropped: Dropped? = none,
  pub readonly sealed_at: MonotonicTime? = none,  // when the latest seal ended, even if it failed
  pub backlog: Backlog = Backlog.new(),
}

pub fn Recorder.new(run: Run, restart: SaveId?, files: AttemptFiles) -> Recorder {
  Recorder {
    report: ReportFile.new(run.home, files.path(run, :report)),
    folder: files.name(:folder),
    reader: Reader.new(run.ledger.saves.time_at(restart)),
    tip: restart,
    first_save: run.ledger.saves.all.size,
  }
}

pub fn Recorder.has_loaded(self) -> Bool { @reader.has_loaded }

pub spec fn has_ever_loaded() -> Bool { Reader.read returned :loaded }

// Acts on the whole lines in what `read_added` has just returned, or in the start of that.
pub fn Recorder.catch_up(edit self, edit run: Run, added: [u8]) {
  claim @has_loaded() == (old @has_loaded() or has_ever_loaded())
  claim @first_save == old @first_save
  claim ledger.carries_on(old run.ledger, run.ledger)
  claim loses_only_overwritten(old run.ledger.saves, run.ledger.saves, @first_save)

  // Until the model has loaded, nothing that it reports can touch a save.
  claim if not @has_loaded() {
    not old @has_loaded() and run.ledger.saves == old run.ledger.saves and @tip == old @tip
  }

  claim before Run.commit(saved) {
    (old @has_loaded() or has_ever_loaded())
      and loses_only_overwritten(old run.ledger.saves, saved.ledger.saves, old @first_save)
  }

  // Suspects are abandoned only as the model reports that it has loaded a restart file.
  claim before Saves.abandon_suspects(_) {
    not old @has_loaded() and old @tip is not none and last Reader.read returned :loaded
  }

  // And one is acquitted only as the model reports that it has loaded that very save.
  claim before Saves.acquit(_, id) {
    not old @has_loaded() and old @tip == id and last Reader.read returned :loaded
  }

  // No save is entered after one that couldn't be sealed, and that one's time is remembered.
  claim before Saves.add(_, _, _, _) { old @first_dropped is none and seals.seal never failed _ }
  claim if succeeds and seals.seal failed _ { @first_dropped is not none }
  claim @first_dropped == old @first_dropped
    or (old @first_dropped is none
      and any Recorder.record(_, _, save) failed _ { @first_dropped?.time == save.time })

  whole = reports.whole_lines(added)
  @bytes_read += whole.size
  for line in whole.split('\n') {
    invariant ledger.carries_on(old run.ledger, run.ledger)
    invariant @has_loaded() == (old @has_loaded() or has_ever_loaded())
    invariant loses_nothing(old run.ledger.saves, run.ledger.saves)
    invariant if not @has_loaded() { not old @has_loaded() and @tip == old @tip }
    invariant @first_save == old @first_save
    invariant if seals.seal failed _ { @first_dropped is not none }
    invariant @first_dropped == old @first_dropped
      or (old @first_dropped is none
        and any Recorder.record(_, _, save) failed _ { @first_dropped?.time == save.time })

    if line.trim().is_empty() { continue }
    event = @reader.read(line) catch breach {
      if breach is :reused_names(names) { @abandon_overwritten(edit run, names) }
      fail BadReport { explanation: breach.explanation() }
    }

    match event {
      // Later lines are still read, since one may show that an earlier save was written over.
      :saved(_) if @first_dropped is not none => {}
      :saved(save) => @record(edit run, save) catch DropCause(cause) {
        @first_dropped = Dropped { time: save.time, cause }
      }
      :loaded => {
        @uphold_failures(edit run)
        if @tip is some(restart) { @judge_suspects(edit run, restart) }
      }
      :nothing_new => {}
    }
  }
}

// Returns the rest of the report, or nothing if it can't be read just now.
pub fn Recorder.read_added(edit self, run: Run) -> List<u8> {
  added = tasks.uncanceled(forever, () => @report.read_from(run, @bytes_read)) catch error {
    if @read_error is none {
      views.say("can't read the report, and will keep trying: {error.unquoted()}")
    }

    @read_error = error
    return []
  }

  @read_error = none
  added
}

// If the last read failed, tries it again for as long as the deadline allows.
pub fn Recorder.retry_read(edit self, run: Run, edit limit: Deadline) -> List<u8>? {
  var added: List<u8>? = none
  while @read_error is some(error) {
    if not limit.wait_to_retry() { fail error }
    added = @read_added(run)
  }

  added
}

fn Recorder.uphold_failures(edit self, edit run: Run) {
  claim loses_nothing(old run.ledger.saves, run.ledger.saves)

  if not run.ledger.saves.all.any(save => save.has_just_failed()) { return }
  run.ledger.saves.uphold_failures()
  @backlog.try_commit(edit run)
}

// The model has loaded a restart file. So that save's line is sound, and the other suspects were
// themselves at fault.
fn Recorder.judge_suspects(edit self, edit run: Run, loaded: SaveId) {
  claim loses_nothing(old run.ledger.saves, run.ledger.saves)
  claim ledger.carries_on(old run.ledger, run.ledger)
  claim before Run.commit(saved) {
    loses_nothing(old run.ledger.saves, saved.ledger.saves)
      and ledger.carries_on(old run.ledger, saved.ledger)
  }

  if run.ledger.saves.count_suspects() == 0 { return }
  run.ledger.saves.acquit(loaded)
  count = run.ledger.saves.count_suspects()
  run.ledger.saves.abandon_suspects()
  @backlog.try_commit(edit run)
  if count > 0 {
    @backlog.announce("abandoned {count.with_noun("save", "saves")} that couldn't be loaded")
  }
}

// A save whose file has been written over has lost its restart state or its output. That may have
// happened before it was sealed, so its seals can't be relied on to tell.
fn Recorder.abandon_overwritten(edit self, edit run: Run, files: [Text]) {
  claim ledger.carries_on(old run.ledger, run.ledger)
  claim run.ledger.saves.all.size == old run.ledger.saves.all.size
  claim every id, was in old run.ledger.saves.all {
    if id < @first_save { run.ledger.saves.all[id].standing == was.standing }
  }

  names = files.map(file => @name_of(file))
  first = run.ledger.saves.all[@first_save..].find_where(
    save => names.has(save.files.restart.name) or names.has(save.files.output.name)
  )
  id = @first_save + (first else return)
  run.ledger.saves.abandon(id, "the model wrote over a file of save {id}")
  @backlog.try_commit(edit run)
}

fn Recorder.record(edit self, edit run: Run, save: Announced) {
  // A save enters the ledger only once both its files have been synced and sealed.
  claim before saves.Saves.add(_, _, _, entered) {
    (any seals.seal returned sealed { sealed == entered.restart })
      and (any seals.seal returned sealed { sealed == entered.output })
  }

  // It's entered as it was reported, as the child of the one before, and is the parent of the next.
  claim before saves.Saves.add(_, parent, time, entered) {
    parent == old @tip
      and time == save.time
      and entered.restart.name == "{old @folder}/{save.restart}"
      and entered.output.name == "{old @folder}/{save.output}"
  }

  claim loses_nothing(old run.ledger.saves, run.ledger.saves)
  claim if succeeds { @tip == old run.ledger.saves.all.size }

  files = Files { restart: @seal(run, save.restart), output: @seal(run, save.output) }
  id = run.ledger.saves.add(@tip, save.time, files)
  @tip = id
  @backlog.try_commit(edit run)
  @backlog.announce("save {id} is at time {save.time}")
}

type Sealing = sealed(Seal) | refused(io.Error)

// A file that can't be sealed is held against the model only if the run was in its place.
fn Recorder.seal(edit self, run: Run, file: reports.FileName) -> Seal {
  sealing = run.reading(() => @try_to_seal(run.home.root, file)) catch io.Error(_) {
    fail DropCause.displaced
  }

  match sealing {
    :sealed(sealed) => sealed
    :refused(e) => fail BadReport {
      explanation: "the model reported a save that can't be kept: {e.unquoted()}",
    }
  }
}

fn Recorder.try_to_seal(edit self, root: Path, file: reports.FileName) -> Sealing {
  sealing = Sealing.sealed(seals.seal(root, @name_of(file))) catch e { :refused(e) }
  @sealed_at = Clock.monotonic()
  if sealing is :refused(_) and tasks.is_canceled() { fail DropCause.too_late }
  sealing
}

fn Recorder.name_of(self, file: Str) -> Name {
  Name.of("{@folder}/{file}") else panic("a FileName is one plain name")
}
