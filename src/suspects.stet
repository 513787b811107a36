// The life of a suspect, which is a save that has failed its check, or that the model couldn't
// load. That may be the fault of the model or the machine, so the save's fate waits on what happens
// next:
//
// 1. It fails, in `note_failure`, and the slot backs up to another save.
// 2. If the model then loads, even from the start, the failure stands, by `uphold_failures`.
// 3. If what it loaded was a restart file, `acquit` makes that save and its ancestors usable, and
//    `abandon_suspects` gives up all the other suspects.
// 4. Otherwise the slot's end decides, in `settle`, whether it's given back or outlasts the slot.
// 5. One that outlasts its slot `may_be_tried` in a later one, where it loads, or fails again.
//
// work.stet takes steps 1 and 5, recorder.stet takes 2 and 3, and `Ledger.end_slot` takes 4.
part of saves

// Only a usable save is listed. The texts say what went wrong. The operator sees one kind of
// suspect, but the ledger tells four apart, so that a slot can be settled even after a kill.
// Between slots, every save is `usable`, `suspect` or `abandoned`.
pub type Standing =
  | usable
  | failed(Text)        // It failed in the open slot, and the model hasn't loaded anything since.
  | doubted(Text)       // It failed in the open slot, and the model then got going from the start.
  | suspect(Text)       // It was still doubted when its slot ended.
  | failed_again(Text)  // It's a suspect that failed its retry, and nothing has loaded since.
  | abandoned(Text)

// Why a save is suspect, or none if it isn't.
pub fn Save.suspicion(self) -> Text? {
  match @standing {
    :failed(why) | :doubted(why) | :suspect(why) | :failed_again(why) => why
    :usable | :abandoned(_) => none
  }
}

// Whether it's a suspect, and the model has loaded nothing since it failed.
pub fn Save.has_just_failed(self) -> Bool { @standing is :failed(_) | :failed_again(_) }

pub fn Saves.count_suspects(self) -> Int { @all.count(save => save.suspicion() is not none) }

// No save is less severe than its parent.
table severity(standing: Standing) -> Int {
  :usable                         => 0
  :failed(_)                      => 1
  :doubted(_)                     => 2
  :suspect(_) or :failed_again(_) => 3
  :abandoned(_)                   => 4
}

// No suspect of an earlier slot has become usable, or will when this slot ends.
pub spec fn keeps_suspects(before: Saves, now: Saves) -> Bool {
  now.all.size >= before.all.size and every id, was in before.all {
    if was.standing is :suspect(_) | :failed_again(_) {
      now.all[id].standing is :suspect(_) | :failed_again(_) | :abandoned(_)
    }
  }
}

// Notes that a save has failed its check, or that the model couldn't load it.
pub fn Saves.note_failure(edit self, id: SaveId, reason: Str) {
  require id < @all.size and @all[id].standing is :usable | :suspect(_)
  proved require every save in @all {
    if save.standing is :usable { save.to <= @all[id].to }
  }

  claim @all.size == old @all.size
  claim every other, was in old @all {
    if other != id { @all[other].standing == was.standing }
  }

  claim @all[id].standing
    == if old @all[id].standing is :usable { :failed(reason) } else { :failed_again(reason) }

  // No usable save is further on, so it has no descendant that this could change.
  @all[id].standing = if @all[id].standing is :usable {
    :failed(reason)
  } else {
    :failed_again(reason)
  }
}

table upheld(standing: Standing) -> Standing {
  :failed(why)       => :doubted(why)
  :failed_again(why) => :suspect(why)
  else               => standing
}

// The model has loaded, so the failures before that may have been the saves' own fault.
pub fn Saves.uphold_failures(edit self) {
  claim @all.size == old @all.size
  claim every id, was in old @all { @all[id].standing == upheld(was.standing) }

  for edit save in @all { save.standing = upheld(save.standing) }
}

// The model has loaded this save, which makes it usable, with all that it descends from.
pub fn Saves.acquit(edit self, loaded: SaveId) {
  require loaded < @all.size and @all[loaded].standing is not :abandoned(_)
  claim @all.size == old @all.size
  claim every id, was in old @all {
    @all[id].standing == if is_in_branch(old @all, id, loaded) { :usable } else { was.standing }
  }

  var next: SaveId? = loaded
  for id in reverse 0..@all.size {
    invariant if next is some(at) { at < id and old @all[at].standing is not :abandoned(_) }
    invariant every root in 0..id {
      is_in_branch(old @all, root, loaded)
        == (next is some(at) and is_in_branch(old @all, root, at))
    }

    invariant every at, was in old @all {
      is_done = at >= id and is_in_branch(old @all, at, loaded)
      @all[at] == if is_done { Save { ..was, standing: :usable } } else { was }
    }

    invariant every at, was in old @all {
      if at >= id and is_in_branch(old @all, at, loaded) and was.parent is some(parent) {
        is_in_branch(old @all, parent, loaded)
      }
    }

    if id == next {
      @all[id].standing = :usable
      next = @all[id].parent
    }
  }
}

// The model can load a restart file, so the suspects that are left were themselves at fault.
pub fn Saves.abandon_suspects(edit self) {
  claim @all.size == old @all.size
  claim every id, was in old @all {
    @all[id].standing == match was.standing {
      :failed(why) | :doubted(why) | :suspect(why) | :failed_again(why) => :abandoned(why)
      else => was.standing
    }
  }

  for edit save in @all {
    if save.suspicion() is some(why) { save.standing = :abandoned(why) }
  }
}

// How a slot's work came to an end. The text explains it to the operator.
pub type SlotEnding =
  | stopped(Text)
  | broken_model(Text)  // It failed even from the start, so the slot's failures prove nothing.

// With nothing loaded since a save failed, the model itself may be at fault.
table settled(standing: Standing, ending: SlotEnding) -> Standing {
  :failed(_)         | _                => :usable
  :doubted(_)        | :broken_model(_) => :usable
  :doubted(why)      | :stopped(_)      => :suspect(why)
  :failed_again(why) | _                => :suspect(why)
  _                  | _                => standing
}

// Decides which of the slot's failures outlast it.
pub fn Saves.settle(edit self, ending: SlotEnding) {
  claim @all.size == old @all.size
  claim every id, was in old @all { @all[id].standing == settled(was.standing, ending) }

  for edit save in @all { save.standing = settled(save.standing, ending) }
}

// A suspect that has failed in the open slot has had its try.
fn Save.may_be_tried(self, retries_suspects: Bool) -> Bool {
  @standing is :usable or (retries_suspects and @standing is :suspect(_))
}
