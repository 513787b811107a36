// The work of one slot: choosing a restart file, running the model from it, and backing up to an
// older one if that fails.
import exec
import io
import tasks
import ./attempt
import ./backlog
import ./deadline { Deadline }
import ./housekeeper { Housekeeper }
import ./ledger { Ledger, Refused, Run }
import ./losses { loses_nothing, loses_only_failed_or_overwritten, loses_only_until_settled }
import ./model { Model }
import ./outcome { Outcome }
import ./pruner
import ./recorder
import ./saves { SaveId, Saves, SlotEnding }
import ./seals
import ./slots
import ./views

// A scheduler that ends a job signals each of its processes in turn, so the model may die just
// before the wrapper hears of it. The wrapper waits this long before it starts the model again.
const settling_time = 1s

pub fn use_slot(edit run: Run, the_model: Model, edit limit: Deadline, edit keeper: Housekeeper) {
  // No machine time is spent on a run that has finished, or a chain that has ended.
  claim if old run.ledger.phase() is not :unfinished { exec.start never called }

  // A model is started only in a slot that's on disk, and hasn't been judged yet.
  claim before exec.start(_, _) {
    slots.Slots.end never called
      and any Run.commit(saved) returned _ {
        saved.ledger.slots.open is some(slot)
          and slot.save_count == old run.ledger.saves.all.size
          and saved.ledger.slots.past == old run.ledger.slots.past
      }
  }

  // The slot is judged exactly once, even after an error, unless it couldn't be recorded at all.
  claim if old run.ledger.phase() is :unfinished {
    slots.has_one_more_verdict(old run.ledger.slots, run.ledger.slots)
      or (fails and Run.commit never returned _)
  } else {
    run.ledger == old run.ledger
  }

  // The ledger that the caller goes on to report is the one on disk.
  claim if succeeds and old run.ledger.phase() is :unfinished {
    last Run.commit(saved) returned _ and saved.ledger == run.ledger
  }

  // So no slot is free. It either uses up one of the chain's stalls, or moves the run on.
  claim if old run.ledger.phase() is :unfinished and (succeeds or exec.start called) {
    is_nearer_the_end(old run.ledger, run.ledger)
  }

  // One that saves, and leaves the run further on than it found it, never counts against the chain.
  claim if run.ledger.saves.all.size > old run.ledger.saves.all.size
      and run.ledger.saves.position() > old run.ledger.saves.position() {
    run.ledger.slots.stalls <= old run.ledger.slots.stalls
  }

  // Wherever the wrapper is killed, the ledger has all that it had before.
  claim before Run.commit(saved) { ledger.carries_on(old run.ledger, saved.ledger) }

  // A slot in which the model never loads costs no save, even if it ends with an error. If it's
  // killed, its failures are in an open slot, and `ledger.open` forgets them.
  claim if not recorder.has_ever_loaded() { loses_nothing(old run.ledger.saves, run.ledger.saves) }

  claim before Run.commit(saved) {
    if not recorder.has_ever_loaded() {
      loses_only_until_settled(old run.ledger.saves, saved.ledger.saves)
        and (saved.ledger.slots.open is not none
          or loses_nothing(old run.ledger.saves, saved.ledger.saves))
    }
  }

  // Whatever the model does, and however the slot ends, it gives up no save without cause.
  claim loses_only_failed_or_overwritten(old run.ledger.saves, run.ledger.saves)
  claim before Run.commit(saved) {
    loses_only_failed_or_overwritten(old run.ledger.saves, saved.ledger.saves)
  }

  claim never uses Saves.abandon_suspects except [attempt.make]
  claim never uses Saves.settle except [Ledger.end_slot]

  if run.ledger.phase() is not :unfinished { return }

  run.ledger.begin_slot(Clock.now())

  // This is saved first, so that the slot counts even if the wrapper is killed.
  run.commit()

  ending = run_until_stopped(edit run, the_model, edit limit, edit keeper) catch io.Error(e) {
    message = run.ledger.end_slot(:stopped(e.unquoted()))

    // If this fails too, the slot is judged later, like a killed one. The first error says more.
    run.commit() catch _ {}
    fail Refused { message }
  }

  explanation = run.ledger.end_slot(ending)
  backlog.commit(edit run, edit limit)
  views.say(explanation)
}

// A chain can take only so many such steps, since only new ground gives any stalls back.
spec fn is_nearer_the_end(before: Ledger, now: Ledger) -> Bool {
  has_stalled = now.slots.stalls == before.slots.stalls + 1
  has_moved_on = now.saves.position() > before.saves.position()
  has_new_ground = before.slots.furthest < now.saves.position() <= now.slots.furthest
  now.slots.max_stalls == before.slots.max_stalls
    and now.slots.furthest >= before.slots.furthest
    and (has_stalled
      or (has_moved_on and (has_new_ground or now.slots.stalls == before.slots.stalls)))
}

type Verdict = failed_to_load | try_again | end_slot

fn judge(outcome: Outcome, has_saved: Bool) -> Verdict {
  // Nothing is held against a save that loaded, or that never had its chance.
  claim if outcome.has_loaded or outcome.ending is :stopped(_) | :cannot_start(_) {
    result is not :failed_to_load
  }

  // The model isn't started again in vain, or once time is up.
  claim if result is :try_again { has_saved and outcome.ending is not :stopped(_) }

  match outcome.ending {
    :cannot_start(_) | :stopped(_) => :end_slot
    :ended(_) | :bad_report(_) if not outcome.has_loaded => :failed_to_load
    :ended(_) if has_saved => :try_again
    :ended(_) | :bad_report(_) => :end_slot
  }
}

// Runs the model again and again, backing up as needed, until the slot can do no more.
fn run_until_stopped(
  edit run: Run,
  the_model: Model,
  edit limit: Deadline,
  edit keeper: Housekeeper,
) -> SlotEnding {
  // Every attempt begins from the restart that was just chosen and checked.
  claim before attempt.make(_, _, given, _, _) {
    last choose_restart returned chosen and chosen == given
  }

  claim run.ledger.slots == old run.ledger.slots
  claim ledger.carries_on(old run.ledger, run.ledger)
  claim loses_only_failed_or_overwritten(old run.ledger.saves, run.ledger.saves)
  claim if not recorder.has_ever_loaded() {
    loses_only_until_settled(old run.ledger.saves, run.ledger.saves)
  }

  claim before Run.commit(saved) { saved.ledger.slots == old run.ledger.slots }
  claim before Run.commit(saved) { ledger.carries_on(old run.ledger, saved.ledger) }
  claim before Run.commit(saved) {
    loses_only_failed_or_overwritten(old run.ledger.saves, saved.ledger.saves)
  }

  claim before Run.commit(saved) {
    if not recorder.has_ever_loaded() {
      loses_only_until_settled(old run.ledger.saves, saved.ledger.saves)
    }
  }

  // A suspect may have failed by the model's fault or the machine's, which mustn't cost the whole
  // run. But once the model has loaded, any suspect that's left has had its try in this slot.
  var retries_suspects = true
  loop {
    invariant run.ledger.slots == old run.ledger.slots
    invariant ledger.carries_on(old run.ledger, run.ledger)
    invariant loses_only_failed_or_overwritten(old run.ledger.saves, run.ledger.saves)
    invariant if not recorder.has_ever_loaded() {
      loses_only_until_settled(old run.ledger.saves, run.ledger.saves)
    }

    restart = choose_restart(edit run, retries_suspects, edit limit) catch TimeIsUp(_) {
      return :stopped("time was up while a restart file was being checked")
    }

    if limit.comes_within(0s) {
      return :stopped("time was up before the model could be started")
    }

    save_count = run.ledger.saves.all.size
    outcome = attempt.make(edit run, the_model, restart, edit limit, edit keeper)
    prove ledger.carries_on(old run.ledger, run.ledger)
    if outcome.has_loaded { retries_suspects = false }
    explanation = outcome.explanation()
    verdict = judge(outcome, run.ledger.saves.all.size > save_count)
    if verdict is :end_slot or run.ledger.phase() is :finished { return :stopped(explanation) }
    if verdict is :failed_to_load and restart is some(id) {
      run.ledger.saves.note_failure(id, explanation)
      backlog.commit(edit run, edit limit)
    }

    if limit.comes_within(settling_time) { return :stopped(explanation) }
    if verdict is :try_again {
      views.say(explanation)
    } else if restart is some(id) {
      say_passed_over(id, explanation)
    } else {
      return :broken_model(explanation)
    }
  }
}

type TimeIsUp {}

// Returns the furthest save whose restart file is still as it was sealed, or none for the start.
// With `retries_suspects`, that may be a suspect, if it's further on than every usable save.
fn choose_restart(edit run: Run, retries_suspects: Bool, edit limit: Deadline) -> SaveId? {
  // A check that the slot's end cut short is never held against its save, and ends the search.
  claim before Saves.note_failure(_, _, _) { Deadline.comes_within never returned true }
  claim if Deadline.comes_within returned true { fails TimeIsUp }

  // However many saves it passes over, and for whatever reason, it writes the ledger only once.
  claim backlog.commit.calls.size <= 1
  claim never uses Run.commit except [backlog.commit]

  claim loses_only_until_settled(old run.ledger.saves, run.ledger.saves)
  claim loses_only_failed_or_overwritten(old run.ledger.saves, run.ledger.saves)
  claim ledger.carries_on(old run.ledger, run.ledger)
  claim if succeeds {
    saves.is_next_restart(run.ledger.saves, retries_suspects, result)
  }

  claim if succeeds and result is some(id) {
    last seals.Seal.flaw(seal, root, depth) returned none
      and seal == run.ledger.saves.all[id].files.restart
      and root == run.home.root
      and depth is :contents
  }

  order = run.ledger.saves.restart_order(retries_suspects)
  for passed, id in order {
    invariant every other, was in old run.ledger.saves.all {
      now = run.ledger.saves.all[other]
      if order[..passed].has(other) { now.has_just_failed() } else { now.standing == was.standing }
    }

    invariant ledger.carries_on(old run.ledger, run.ledger)
    invariant loses_only_until_settled(old run.ledger.saves, run.ledger.saves)
    invariant loses_only_failed_or_overwritten(old run.ledger.saves, run.ledger.saves)

    flaw = run.reading(() => check_restart(run, id, edit limit)) else return id
    is_pruned = pruner.has_deleted(run.ledger.saves.all[id], run.home.root)
    reason: Text = if is_pruned { "its restart file was pruned" } else { flaw }
    run.ledger.saves.note_failure(id, reason)

    // A killed slot's explanation names only the furthest failure, so the rest can wait for the
    // next write.
    if passed == 0 { backlog.commit(edit run, edit limit) }
    say_passed_over(id, reason)
  }

  none
}

// Says what's wrong with a save's restart file. Reading a huge one can outlast the slot.
fn check_restart(run: Run, id: SaveId, edit limit: Deadline) -> Text? {
  (is_time_up, flaw) = tasks.race(
    () => limit.comes_within(forever),
    () => run.ledger.saves.all[id].files.restart.flaw(run.home.root, :contents),
  )
  if is_time_up { fail TimeIsUp {} }
  flaw
}

fn say_passed_over(id: SaveId, reason: Str) { views.say("passing over save {id}: {reason}") }
