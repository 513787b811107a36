// The record of a run's slots, and the rule that ends a chain that's getting nowhere.
import json { Json }
import ./saves { Time }

pub table Progress | label: Str {
  advanced         | "advanced"     // It got further than any slot before it.
  catching_up      | "catching up"  // It redid some of the work that was lost by backing up.
  stalled          | "no progress"
}

pub type MaxStalls = Int where it >= 1

// `from` and `save_count` are the run's position and its number of saves when the slot began.
pub data OpenSlot { began: Moment, from: Time, save_count: Size }

// `ending` says why the slot's work stopped, in words for the operator.
pub data Slot { began: Moment, from: Time, to: Time, progress: Progress, ending: Text }

pub type Slots {
  pub readonly max_stalls: MaxStalls,
  // The furthest time that any slot has saved, even on a branch that was later abandoned.
  pub readonly furthest: Time,
  // How many slots have stalled since one advanced. Catching up doesn't clear this, or a run could
  // go round for ever, falling back and redoing the same stretch.
  pub readonly stalls: Int = 0,
  pub readonly open: OpenSlot? = none,
  pub readonly past: List<Slot> = [],
}
  claim 0 <= @stalls <= @max_stalls
  // No slot runs once the chain has ended.
  claim if @open is not none { @stalls < @max_stalls }

pub Slots is Json

pub fn Slots.new(start: Time, max_stalls: MaxStalls) -> Slots {
  Slots { max_stalls, furthest: start }
}

pub fn Slots.has_given_up(self) -> Bool { @stalls == @max_stalls }

pub fn Slots.latest_start(self) -> Moment? { @open?.began else @past.last()?.began }

pub fn Slots.begin(edit self, slot: OpenSlot) {
  require @open is none and not @has_given_up()
  claim self == Slots { ..old self, open: slot }

  @open = slot
}

// Whether exactly one more slot has been judged, and none is left open.
pub spec fn has_one_more_verdict(before: Slots, now: Slots) -> Bool {
  now.open is none and now.past.size == before.past.size + 1 and before.past.is_prefix_of(now.past)
}

// Ends the open slot, given the run's position and its number of saves now. `peak` is the furthest
// time that the slot saved, which is past `to` if it then backed up.
pub fn Slots.end(edit self, to: Time, peak: Time, save_count: Size, ending: Str) {
  require @open is not none
  claim has_one_more_verdict(old self, self) and @max_stalls == old @max_stalls

  // A slot that saved nothing, or left the run no further on than it found it, always counts.
  claim if old @open is some(slot) and (save_count <= slot.save_count or to <= slot.from) {
    @stalls == old @stalls + 1
  }

  // One that saved, and moved the run on, never ends the chain.
  claim if old @open is some(slot) and save_count > slot.save_count and to > slot.from {
    not @has_given_up() and @stalls == if to > old @furthest { 0 } else { old @stalls }
  }

  // The same ground can't clear the count twice.
  claim @furthest == max(old @furthest, max(to, peak))
  claim if @stalls < old @stalls { to > old @furthest }

  slot = @open.take() else panic("a slot is open")
  progress: Progress = if save_count <= slot.save_count or to <= slot.from {
    :stalled
  } else if to <= @furthest {
    :catching_up
  } else {
    :advanced
  }

  match progress {
    :advanced => @stalls = 0
    :catching_up => {}
    :stalled => @stalls += 1
  }

  @furthest = max(@furthest, max(to, peak))
  @past.push(Slot { began: slot.began, from: slot.from, to, progress, ending })
}

// Gives the chain a fresh start from `position`, once the operator has looked into it.
pub fn Slots.resume(edit self, position: Time) {
  claim not @has_given_up()

  @stalls = 0
  @furthest = position
}
