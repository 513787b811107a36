// longrun carries one long simulation across many short slots of machine time. README.md has the
// commands, and what the model has to do.
import cli
import io
import sockets
import system
import ./attempt
import ./deadline { Deadline }
import ./home { Home }
import ./housekeeper { Housekeeper }
import ./ledger { Ledger, Refused }
import ./model { Model, SaveSignal }
import ./pruner { Pruner }
import ./retention { Policy, Positive }
import ./saves { SaveId, Saves, Time }
import ./seals { Depth }
import ./segments
import ./slots { MaxStalls }
import ./views
import ./work

// Carries a long simulation across short slots of machine time.
type Longrun =
  | init(dir: Dir, Plan)  // begin a run in a folder
  | run(dir: Dir, model: Text, arguments: List<Text>, SlotOptions)  // use one slot
  | status(dir: Dir)  // show the run's slots and saves
  | segments(dir: Dir, Listing)  // list the output that makes up the history
  | prune(dir: Dir, Pruning)  // delete old restart files
  | abandon(dir: Dir, save: SaveId)  // abandon a save, and all that descend from it
  | resume(dir: Dir)  // let a chain that has given up go on

// DIR begins each printed path, in lists that are split at tabs and newlines.
type Dir = Text
  where it != "", "the path is empty",
    it != "-", "- isn't accepted in place of a file. For a file with that name, write ./-",
    not it.has('\t') and not it.has('\n'), "it can't have a tab or a newline"

data Plan {
  from: Time = 0,             // the simulated time at which the model starts
  until: Time,                // the simulated time that it has to reach
  max_stalls: MaxStalls = 3,  // give up after this many slots without progress
} where from < until, "--until has to be later than --from"

data SlotOptions {
  slot: Duration,              // how long this slot lasts, from now
  margin: Duration,            // how long before its end the model is asked to save
  signal: SaveSignal = :usr1,  // the signal that asks the model to save and exit
  until: Time?,                // move the run's end to this time
  keep: Positive?,             // prune at each save, as `prune --keep N` does
  every: Positive?,            // and keep what its --every T does
}
  where 0s < margin < slot, "--margin has to be above zero, and shorter than --slot",
    keep is not none or every is none, "--every needs --keep"

data Listing {
  verify: Bool,  // check each file's checksum, and not just its size
}

data Pruning {
  keep: Positive,    // keep the restart files of the N furthest saves
  every: Positive?,  // and of the first save at or past each multiple of T from the start
  dry_run: Bool,     // list the files, but delete none
}

Longrun is cli.Cli
Pruning is cli.Cli { keep as "--keep N", every as "--every T" }
Listing is cli.Cli

SlotOptions is cli.Cli {
  signal as "--signal", until as "--until TIME", keep as "--keep N", every as "--every T"
}

Plan is cli.Cli { from as "--from TIME", until as "--until TIME" }

// Every command that changes the ledger reads it under the lock, and keeps what it recorded.
claim before ledger.Run.commit(_) { ledger.was_read_under_lock() }

claim before ledger.Run.commit(run) {
  last ledger.load returned found and ledger.keeps_the_record(found, run.ledger)
}

// The end that's written is the one that was read, or else the one that `run --until` gave.
claim before ledger.Run.commit(run) {
  last ledger.load returned found and any read_command returned command {
    run.ledger.until == found.until
      or (command is :run(_, _, _, options) and run.ledger.until == options.until)
  }
}

// Only pruning deletes, and nothing is renamed or written in place, apart from the model's log.
claim never uses files except [
  files.read,
  io.make_folders,
  io.Folder.open_to_edit,
  io.Folder.make_folders,
  io.Folder.create_new,
  io.Folder.save,
  io.save,
  io.save_new,
  io.lock,
  io.sync,
  io.sync_parent,
  Model.start,
  seals.Seal.delete,
]

claim never uses seals.Seal.delete except [Pruner.prune]

// Only an attempt can make a suspect usable.
claim never uses saves.Saves.acquit except [attempt.make]

// Only `resume` revives a chain.
claim never uses slots.Slots.resume except [resume]

// The model is started in no other way than by an attempt.
claim never uses programs except [attempt.make]

table exit_code(phase: ledger.Phase) -> u8 {
  :finished   => 0
  :given_up   => 3
  :unfinished => 75  // This is EX_TEMPFAIL, which asks to be run again.
}

// Whether a list of these saves reaches the time that the run has to reach.
spec fn is_whole(ledger: Ledger, ids: [SaveId]) -> Bool {
  id = ids.last() else return ledger.saves.start >= ledger.until
  id < ledger.saves.all.size and ledger.saves.all[id].to >= ledger.until
}

fn conclude(ledger: Ledger) -> u8 {
  claim (result == 0) == is_whole(ledger, ledger.saves.history())

  // Another slot is asked for only while the chain has stalls to spare.
  claim if result != 0 {
    result == if ledger.slots.stalls < ledger.slots.max_stalls { 75 } else { 3 }
  }

  for line in views.summary(ledger) { views.say(line) }
  exit_code(ledger.phase())
}

// Whether all that has been printed is the list of this ledger's segments, and they're one history.
spec fn has_printed_history(dir: Str, ledger: Ledger) -> Bool {
  ids = ledger.saves.history()
  segments.is_one_history(ledger.saves, ids) and any segments.list returned lines {
    lines.bytes == segments.lines_for(ledger.saves, ids, dir)
      and io.printed() == system.raw_name_bytes(lines)
  }
}

fn print_segments(home: Home, ledger: Ledger, depth: Depth) {
  claim if succeeds { has_printed_history(home.dir, ledger) }

  lines = home.showing(() => segments.list(ledger.saves, home, depth))
  io.write_stdout(system.raw_name_bytes(lines))
}

fn print_status(home: Home) {
  saved = ledger.load(home)
  io.write_stdout(home.showing(() => views.status(saved, home.root)))
}

// Opens the run, and records its new end, if the operator gave one.
fn open_for_slot(home: Home, new_end: Time?) -> ledger.Run {
  // An end that isn't past the start is refused before anything is written, even the lock file.
  claim before ledger.open(_) {
    if new_end is some(until) {
      last ledger.load returned found and until > found.saves.start
    }
  }

  claim if succeeds and new_end is some(until) {
    result.ledger.until == until
      and last ledger.Run.commit(saved) returned _
      and saved.ledger == result.ledger
  }

  // It changes nothing but the end.
  claim if succeeds {
    any ledger.open returned found {
      result.ledger == Ledger { ..found.ledger, until: new_end else found.ledger.until }
    }
  }

  until = new_end else return ledger.open(home)

  // This comes first, since opening a run may make its lock file, or judge a killed slot.
  if until <= ledger.load(home).saves.start {
    fail Refused { message: "--until has to be later than the run's start" }
  }

  var run = ledger.open(home)
  run.ledger.until = until

  // Even the same end is written, since the slot that moved it may have failed to sync it.
  run.commit()
  run
}

fn run_slot(dir: Dir, model: Model, options: SlotOptions) -> u8 {
  // Exit code 0 means that the operator has the whole history. With any other, nothing is printed.
  claim if succeeds and result == 0 {
    any work.use_slot(run, _, _, _) returned _ {
      has_printed_history(dir, run.ledger)
        and is_whole(run.ledger, run.ledger.saves.history())
        and if options.until is some(until) { run.ledger.until == until }
    }
  }

  claim if succeeds and result != 0 { io.printed() == [] }
  claim if succeeds {
    any conclude returned code { code == result }
  }

  // The model is told the end that the operator gave, and only once that's on disk.
  claim before Model.start(_, told, _) {
    if options.until is some(until) {
      told.until == until
        and any ledger.Run.commit(saved) returned _ { saved.ledger.until == until }
    }
  }

  // Only `open_for_slot` changes the run before its slot, so the chain's record is as it was found.
  claim before work.use_slot(run, _, _, _) {
    any open_for_slot(_, new_end) returned opened {
      new_end == options.until and run.ledger == opened.ledger
    }
  }

  // It prunes only by the numbers that the operator gave.
  claim before Pruner.prune(used, _) {
    used.policy.keep == options.keep and used.policy.every == options.every
  }

  // The slot's time is counted from before any file is touched.
  claim before ledger.locate(_) { Deadline.new(options.slot, options.margin, _) returned _ }
  claim Deadline.new.calls.size <= 1

  sockets.receive_signals(deadline.warnings, signals => {
    var limit = Deadline.new(options.slot, options.margin, signals)
    home = ledger.locate(dir)
    var run = open_for_slot(home, options.until)
    var keeper = Housekeeper.new(options.keep.map(keep => Policy { keep, every: options.every }))
    work.use_slot(edit run, model, edit limit, edit keeper)
    if run.ledger.phase() is :finished { print_segments(home, run.ledger, :size) }
    conclude(run.ledger)
  })
}

fn list_segments(dir: Dir, listing: Listing) -> u8 {
  // The history is printed as far as it goes, and exit code 0 means that it's whole.
  claim if succeeds {
    any ledger.load returned saved {
      has_printed_history(dir, saved) and (result == 0) == is_whole(saved, saved.saves.history())
    }
  }

  claim before segments.list(_, _, depth) { (depth is :contents) == listing.verify }

  home = ledger.locate(dir)
  saved = ledger.load(home)
  print_segments(home, saved, if listing.verify { :contents } else { :size })
  conclude(saved)
}

fn prune(dir: Dir, options: Pruning) -> u8 {
  claim if options.dry_run {
    seals.Seal.delete never called and ledger.Run.commit never called
  }

  var the_pruner = Pruner.new(Policy { keep: options.keep, every: options.every })
  if options.dry_run {
    run = ledger.preview(ledger.locate(dir))
    return print_tally(run, the_pruner.preview(run), "would prune")
  }

  var run = ledger.open(ledger.locate(dir))
  tally = the_pruner.prune(edit run)
  pruner.sync_deletions(run)

  // What went is listed even if this write fails.
  if the_pruner.has_unmarked {
    run.commit() catch error {
      _ = print_tally(run, tally, "pruned")
      fail error
    }
  }

  print_tally(run, tally, "pruned")
}

fn print_tally(run: ledger.Run, tally: pruner.Tally, verb: Str) -> u8 {
  lines = run.showing(() => tally.list(run.ledger.saves, run.home))
  for failure in tally.failures { views.say(failure.message()) }
  io.write_stdout(system.raw_name_bytes(lines))
  views.say("{verb} {tally.totals(run.ledger.saves)}")
  if tally.failures.is_empty() { 0 } else { 1 }
}

fn abandon(home: Home, id: SaveId) {
  claim if succeeds {
    last ledger.Run.commit(saved) returned _
      and saved.ledger.saves.all.get(id)?.standing is some(:abandoned(_))
  }

  // Every save outside its branch is left as it was found, and so is the count of stalls.
  claim if succeeds {
    last ledger.Run.commit(saved) returned _ and any ledger.open returned found {
      saved.ledger.slots == found.ledger.slots and every other, was in found.ledger.saves.all {
        saves.is_in_branch(found.ledger.saves.all, id, other)
          or saved.ledger.saves.all.get(other)?.standing == was.standing
      }
    }
  }

  var run = ledger.open(home)
  if id >= run.ledger.saves.all.size { fail Refused { message: "there's no save {id}" } }
  run.ledger.saves.abandon(id, "the operator abandoned save {id}")
  run.commit()
  warn_of_pruned_restart(home, run.ledger.saves)
}

// If the furthest save has been pruned, this says where backing up will stop.
fn warn_of_pruned_restart(home: Home, left: Saves) {
  furthest = left.best() else return
  if not pruner.has_deleted(left.all[furthest], home.root) { return }
  restart = left.furthest_where(
    (_, save) => save.standing is :usable and save.files.restart.flaw(home.root, :size) is none
  )
  views.say("the next slot restarts from {views.origin(left, restart)}")
}

fn resume(home: Home) {
  var run = ledger.open(home)
  run.ledger.slots.resume(run.ledger.saves.position())
  run.commit()
}

fn carry_out(command: Longrun) -> u8 {
  // A new run has the times and the limit that the operator gave.
  claim before ledger.create(_, made) {
    command is :init(_, plan)
      and made.saves.start == plan.from
      and made.until == plan.until
      and made.slots.max_stalls == plan.max_stalls
  }

  // A slot has the length, the margin, the end and the signal that the operator gave.
  claim before run_slot(_, the_model, given) {
    command is :run(_, _, _, options)
      and given == options
      and the_model.save_signal == options.signal
  }

  // Nothing is pruned unless the operator asks, and then only by the numbers that they gave.
  claim before Pruner.prune(used, _) {
    match command {
      :prune(_, asked) =>
        not asked.dry_run and used.policy.keep == asked.keep and used.policy.every == asked.every
      :run(_, _, _, asked) => used.policy.keep == asked.keep and used.policy.every == asked.every
      else => false
    }
  }

  claim if succeeds and command is :run(_, _, _, _) {
    any run_slot returned code { code == result }
  }

  claim if succeeds and command is :segments(_, _) {
    any list_segments returned code { code == result }
  }

  match command {
    :init(dir, plan) => ledger.create(dir, Ledger.new(plan.from, plan.until, plan.max_stalls))
    :run(dir, program, arguments, options) =>
      return run_slot(dir, Model { program, arguments, save_signal: options.signal }, options)
    :status(dir) => print_status(ledger.locate(dir))
    :segments(dir, listing) => return list_segments(dir, listing)
    :prune(dir, options) => return prune(dir, options)
    :abandon(dir, id) => abandon(ledger.locate(dir), id)
    :resume(dir) => resume(ledger.locate(dir))
  }

  0
}

// Every word after MODEL is the model's. std/cli can end the options only at a first operand, so
// it's given one more word at a time, until it has found MODEL.
fn read_command() -> Longrun {
  given = Env.args()
  words: List<Str> = given.map(word => word[..])
  for count in 1..words.size {
    command = cli.parse<Longrun>("longrun", words[..count]) catch error {
      if error.command == "run" and error.operand_count >= 2 { fail error }
      continue
    }

    if command is :run(dir, program, _, options) {
      return :run(dir, program, words[count..].map(word => Text(word)), options)
    }
  }

  cli.parse<Longrun>("longrun", words)
}

fn main() -> u8 {
  // An error never passes for a finished run, or asks for another slot.
  claim carry_out called or cli.report called
  claim every carry_out returned code { result == code }
  claim if carry_out failed _ { result == 1 }

  command = read_command() catch e { return cli.report(e) }
  carry_out(command) catch e {
    message = match e {
      Refused(refused) => refused.message
      io.Error(error) => error.unquoted()
    }

    views.say(message)
    1
  }
}
