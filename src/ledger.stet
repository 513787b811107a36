// The ledger is all that the wrapper remembers between slots. It's one file in the run's folder,
// and is replaced whole, so a reader needs no lock and a kill can't tear it.
import io
import json { Json }
import ./home { Home, display, path_of }
import ./saves { SaveId, Saves, SlotEnding, Time }
import ./slots { MaxStalls, OpenSlot, Slots }

pub data Ledger {
  until: Time,
  saves: Saves,
  slots: Slots,
  attempts: Size = 0,  // the number of the latest start of the model
}

pub Ledger is Json {
  is_saved = true
  removed = ["was_cold_start"]
}

pub fn Ledger.new(from: Time, until: Time, max_stalls: MaxStalls) -> Ledger {
  Ledger { until, saves: Saves.new(from), slots: Slots.new(from, max_stalls) }
}

// Whether `now` is a later record of the same run. It has the same plan, has lost or rewritten no
// save or slot, and has brought back nothing that was abandoned.
pub spec fn carries_on(before: Ledger, now: Ledger) -> Bool {
  now.until == before.until
    and now.slots.max_stalls == before.slots.max_stalls
    and before.slots.past.is_prefix_of(now.slots.past)
    and saves.carries_on(before.saves, now.saves)
}

// The same, except that its end may have moved.
pub spec fn keeps_the_record(before: Ledger, now: Ledger) -> Bool {
  carries_on(Ledger { ..before, until: now.until }, now)
}

pub type Phase = finished | unfinished | given_up

pub fn Ledger.phase(self) -> Phase {
  if @saves.position() >= @until {
    :finished
  } else if @slots.has_given_up() {
    :given_up
  } else {
    :unfinished
  }
}

pub fn Ledger.begin_slot(edit self, now: Moment) {
  @slots.begin(OpenSlot { began: now, from: @saves.position(), save_count: @saves.all.size })
}

// Every slot ends here, even one whose wrapper was killed. Returns the slot's explanation.
pub fn Ledger.end_slot(edit self, ending: SlotEnding) -> Text {
  claim slots.has_one_more_verdict(old @slots, @slots)

  // A save that merely failed is given back. One that's in doubt is left as a suspect, unless the
  // model has proved to be broken.
  claim @saves.all.size == old @saves.all.size and carries_on(old self, self)
  claim every id, was in old @saves.all {
    @saves.all[id].standing == match was.standing {
      :failed(_) => :usable
      :doubted(_) if ending is :broken_model(_) => :usable
      :doubted(why) | :failed_again(why) => :suspect(why)
      else => was.standing
    }
  }

  // The run is left at least as far on as any save that merely failed.
  claim every was in old @saves.all {
    if was.standing is :usable | :failed(_) { was.to <= @saves.position() }
  }

  // Getting saves back isn't progress.
  claim if old @slots.open is some(slot) and @saves.all.size == slot.save_count {
    @slots.stalls == old @slots.stalls + 1
  }

  // No ground that the slot saved can count as new again, even if that save was given up.
  claim every id, save in @saves.all {
    if old @slots.open is some(slot) and id >= slot.save_count { save.to <= @slots.furthest }
  }

  slot = @slots.open else panic("a slot is open")
  var explanation = @explain(ending)
  @saves.settle(ending)
  if @saves.position() <= slot.from and @furthest_loss(slot) is some((id, reason)) {
    explanation += "; it backed up from save {id}, at time {@saves.all[id].to}: {reason}"
  }

  @slots.end(@saves.position(), @saves.peak_since(slot.save_count), @saves.all.size, explanation)
  explanation
}

// Adds the furthest save that failed to a slot's ending. The failures are about to be forgotten, so
// if that save really is bad, the operator may have to abandon it.
fn Ledger.explain(self, ending: SlotEnding) -> Text {
  :stopped(what) | :broken_model(what) = ending
  id = @saves.furthest_failure() else return what
  save = @saves.all[id]
  reason = save.suspicion() else panic("it has failed")
  "{what}; the furthest save that failed was save {id}, at time {save.to}: {reason}"
}

// The furthest save that a slot began from or made, and then gave up, with the reason.
fn Ledger.furthest_loss(self, slot: OpenSlot) -> (SaveId, Text)? {
  earlier = @saves.all.first_items(slot.save_count)
  has_lost_origin = not earlier.any(save => save.to == slot.from and save.standing is :usable)
  lost = try @saves.furthest_where((id, save) => {
    is_its_own = id >= slot.save_count or (has_lost_origin and save.to == slot.from)
    is_its_own and save.to >= slot.from and save.standing is :suspect(_) | :abandoned(_)
  })

  :suspect(why) | :abandoned(why) = @saves.all[lost].standing else panic("it was given up")
  (lost, why)
}

// A command can't be carried out. The message is for the operator.
pub data Refused { message: Text }

const ledger_name: Literal = "ledger.json"

fn ledger_file(root: Path) -> Path { "{root}/{ledger_name}" }
fn lock_file(root: Path) -> Path { "{root}/lock" }

pub fn create(dir: Str, ledger: Ledger) {
  root = path_of(dir)
  io.make_folders(root)
  io.save_new(ledger_file(root), encode(ledger)) catch io.Error { reason: :exists, .. } {
    fail Refused { message: "{display(dir)} already holds a run" }
  }
}

pub fn locate(dir: Str) -> Home { home.find(dir) else fail no_run(dir) }

fn no_run(dir: Str) -> Refused {
  Refused { message: "{display(dir)} holds no run: begin one with `longrun init`" }
}

pub fn load(home: Home) -> Ledger {
  bytes = home.reading(() => {
    io.read(ledger_file(home.root)) catch io.Error { reason: :missing, .. } {
      fail no_run(home.dir)
    }
  })

  json.decode_saved<Ledger>(bytes) catch e {
    fail Refused { message: "{ledger_file(path_of(home.dir)).display()} is damaged: {e}" }
  }
}

// A run that this process alone may change, for as long as it keeps this value.
pub type Run {
  pub readonly home: Home,
  pub ledger: Ledger,
  lock: io.Lock,
  // This stays with the run if that's moved. While it's open, no new folder can get its identity.
  folder: io.Folder,
  last_seen: io.Stat?,  // the ledger's file, as this process last read or wrote it
}

pub spec fn was_read_under_lock() -> Bool {
  io.lock returned _ and after io.lock returned _ { load returned _ }
}

pub fn open(home: Home) -> Run {
  // The run holds its folder's lock, and its ledger was read after that was taken.
  claim before io.lock(path, _, is_shared) { path == lock_file(home.root) and not is_shared }
  claim before load(from) { from == home }
  claim before Run.commit(_) { was_read_under_lock() }
  claim if succeeds { result.home == home and was_read_under_lock() }

  // Nothing that it held is lost.
  claim before Run.commit(run) { last load returned found and carries_on(found, run.ledger) }
  claim if succeeds {
    last load returned found and carries_on(found, result.ledger)
  }

  // A slot that was left open is judged exactly once, and stalls if it recorded no save.
  claim if succeeds {
    last load returned found and match found.slots.open {
      none => result.ledger == found
      some(slot) => slots.has_one_more_verdict(found.slots, result.ledger.slots)
        and (any Run.commit(saved) returned _ { saved.ledger == result.ledger })
        and if found.saves.all.size == slot.save_count {
          result.ledger.slots.stalls == found.slots.stalls + 1
        }
    }
  }

  // The saves that failed in such a slot are usable again.
  claim if succeeds {
    last load returned found
      and result.ledger.saves.all.size == found.saves.all.size
      and every id, was in found.saves.all {
        if was.standing is :usable
            or (was.standing is :failed(_) and found.slots.open is not none) {
          result.ledger.saves.all[id].standing is :usable
        }
      }
  }

  var run = lock_and_load(home)
  if run.end_killed_slot() { run.commit() }
  run
}

// The run as `open` would leave it, but with nothing written to the ledger.
pub fn preview(home: Home) -> Run {
  var run = lock_and_load(home)
  _ = run.end_killed_slot()
  run
}

fn lock_and_load(home: Home) -> Run {
  _ = load(home)  // A mistyped folder shouldn't get a lock file.
  folder = io.Folder.open_to_edit(home.root)

  // This locks a file, since a lock on a folder may not reach other machines. The system releases
  // it however this process ends.
  lock = io.lock(lock_file(home.root), 0s) catch io.Error { reason: :busy, .. } {
    fail Refused { message: "another longrun is working on {display(home.dir)}" }
  }

  last_seen = folder.stat(ledger_name)
  Run { home, ledger: load(home), lock, folder, last_seen }
}

// Nobody else has the lock, so an open slot is over. It's judged by the saves that it recorded.
// Returns whether there was one.
fn Run.end_killed_slot(edit self) -> Bool {
  if @ledger.slots.open is none { return false }
  _ = @ledger.end_slot(:stopped("the wrapper was killed, or couldn't write to the run's folder"))
  true
}

// These three keep a step to this run. home.stet says which one to use.
pub fn Run.reading<T, E>(self, step: fn() -> T fails E) -> T {
  found = step()
  @confirm()
  found
}

pub fn Run.writing<T, E>(self, step: fn() -> T fails E) -> T {
  @confirm()
  step()
}

pub fn Run.showing(self, step: fn() -> Text) -> Text {
  @confirm()
  @home.showing(step)
}

// Fails if another run has taken this one's place, or has been put into its folder.
fn Run.confirm(self) {
  @home.confirm()
  @confirm_ledger()
}

// A ledger that has merely been touched or put back still has this slot in it. One that's missing
// or damaged is no run's.
fn Run.confirm_ledger(self) {
  if @folder.stat(ledger_name) == @last_seen { return }
  found = json.decode_saved<Ledger>(io.read(ledger_file(@home.root))) catch _ { return }
  if found.slots.latest_start() is some(began) and began == @ledger.slots.latest_start() { return }
  fail @home.displaced()
}

pub fn Run.commit(edit self) {
  claim @ledger == old @ledger and @home == old @home

  // The ledger is replaced in one step, which outlasts a power cut.
  claim never uses files except [files.read, io.save, io.Folder.save]
  claim before io.Folder.save(folder, name, saved, _, is_durable) {
    folder.name == old @folder.name
      and name == ledger_name
      and is_durable
      and is_encoding_of(old @ledger, saved)
      and Run.confirm_ledger returned _
  }

  claim before io.save(path, saved, is_durable) {
    path == ledger_file(old @home.root)
      and is_durable
      and is_encoding_of(old @ledger, saved)
      and Run.confirm returned _
  }

  claim if succeeds { io.Folder.save returned _ or io.save returned _ }

  text = encode(@ledger)
  if @folder.stat(ledger_name)?.kind == :link {
    @confirm()
    io.save(ledger_file(@home.root), text)  // An open folder follows no link.
  } else {
    @confirm_ledger()
    @folder.save(ledger_name, text)
  }

  @last_seen = @folder.stat(ledger_name)
}

spec fn is_encoding_of(ledger: Ledger, saved: [u8]) -> Bool {
  any encode(encoded) returned text { encoded == ledger and saved == text.bytes }
}

fn encode(ledger: Ledger) -> Text { json.pretty(json.encode(ledger)) + "\n" }
