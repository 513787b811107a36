// The ways in which claims say that no good save is lost. A save is lost if it was usable, or is
// new, and isn't usable now. Each name says which losses it allows.
import ./attempt
import ./reports
import ./saves { Saves }
import ./seals

// Whether the saves that were usable still are, and so are the new ones.
pub spec fn loses_nothing(before: Saves, now: Saves) -> Bool {
  now.all.size >= before.all.size and every id, save in now.all {
    if id >= before.all.size or before.all[id].standing is :usable { save.standing is :usable }
  }
}

// The same, except for the saves from `first` on, if the model has used a file name twice.
pub spec fn loses_only_overwritten(before: Saves, now: Saves, first: Int) -> Bool {
  now.all.size >= before.all.size and every id, save in now.all {
    if id >= before.all.size or before.all[id].standing is :usable {
      save.standing is :usable or (id >= first and has_reused_a_name())
    }
  }
}

// The same, except for a save that has itself failed, and a new one if the model has used a file
// name twice.
pub spec fn loses_only_failed_or_overwritten(before: Saves, now: Saves) -> Bool {
  now.all.size >= before.all.size and every id, save in now.all {
    is_new = id >= before.all.size
    if is_new or before.all[id].standing is :usable {
      save.standing is :usable
        or has_failed(id, save.files.restart)
        or (is_new and has_reused_a_name())
    }
  }
}

// Whether no save has been added, and the slot's end would give back every one that was usable.
pub spec fn loses_only_until_settled(before: Saves, now: Saves) -> Bool {
  now.all.size == before.all.size and every id, was in before.all {
    if was.standing is :usable | :failed(_) { now.all[id].standing is :usable | :failed(_) }
  }
}

// Whether this save's restart file has failed its check, or the model has failed to load it.
spec fn has_failed(id: Int, restart: seals.Seal) -> Bool {
  (any seals.Seal.flaw(seal, _, _) returned some(_) { seal == restart })
    or (any attempt.make(_, _, given, _, _) returned made {
      given == id and not made.has_loaded and made.ending is :ended(_) | :bad_report(_)
    })
}

spec fn has_reused_a_name() -> Bool {
  any reports.Reader.read failed breach { breach is :reused_names(_) }
}
