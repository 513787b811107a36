import ./saves { Files, Standing, demote_branch }
import ./seals { Name, Seal }

fn Saves.add_in(edit self, attempt: Int, parent: SaveId?, time: Time) -> SaveId {
  name = Name.of("attempts/{attempt}/r{time}") else panic("it's relative")
  file = Seal { name, size: 0, checksum: "" }
  @add(parent, time, Files { restart: file, output: file })
}

// One history, given the times that each attempt saved at.
fn line(start: Time, attempts: [List<Time>]) -> Saves {
  var saves = Saves.new(start)
  for number, times in attempts {
    for time in times { _ = saves.add_in(number, saves.best(), time) }
  }

  saves
}

fn kept_times(
  saves: Saves,
  keep: Positive,
  step: Positive? = none,
  lost: [Time] = [],
) -> List<Time> {
  is_there = saves.all.map(save => not lost.has(save.to))
  var times = List<Time>()
  for id, is_unwanted in Policy { keep, every: step }.unwanted(saves, is_there) {
    if is_there[id] and not is_unwanted { times.push(saves.all[id].to) }
  }

  times
}

test "the furthest saves are kept, and so is the one that their attempt loaded" {
  expect kept_times(line(0, []), 1) == []
  expect kept_times(line(0, [[10, 20, 30]]), 1) == [30]
  saves = line(0, [[10], [20, 30], [40, 50, 60]])
  expect kept_times(saves, 1) == [30, 60] and kept_times(saves, 4) == [30, 40, 50, 60]
  expect kept_times(saves, Int.max_value()).size == 6
}

test "a lost file doesn't count among the furthest" {
  expect kept_times(line(0, [[10, 20, 30, 40, 50]]), 2, lost: [30, 50]) == [20, 40]
}

test "the multiples of --every are counted from the start, however far apart the times are" {
  expect kept_times(line(-7, [[-1, 2, 3, 4, 10, 40, 41, 42]]), 1, 10) == [3, 40, 42]
  most = Int.max_value()
  saves = line(Int.min_value(), [[-2, -1, 0, most - 2, most - 1, most]])
  expect kept_times(saves, 1, most) == [-1, most - 1, most]
}

type Small = Int where 1 <= it <= 9

type Growth =
  | save(length: Small, luck: Small)
  | restart(back: Small)
  | demote(back: Small, Standing)

test "any family of saves is pruned as a plain version of the three rules says" (
  growth: List<(Small, Growth)>,
  start: i8,
  keep: Small,
  step: Small?,
) {
  // This remembers what each attempt loaded, which the program has to work out.
  var saves = Saves.new(start), is_there = List<Bool>(), loaded_for = List<SaveId?>()
  var attempt = 1, loaded: SaveId? = none, tip: SaveId? = none
  for (count, event) in growth {
    if event is :save(length, luck) {
      for index in 0..count {
        tip = saves.add_in(attempt, tip, saves.time_at(tip) + length)
        is_there.push(index != luck)
        loaded_for.push(loaded)
      }

      continue
    }

    if event is :demote(back, standing) and back <= saves.all.size {
      demote_branch(edit saves, saves.all.size - back, standing)
    }

    attempt += 1
    loaded = saves.history().reversed().get(if event is :restart(back) { back - 1 } else { 0 })
    tip = loaded
  }

  history = saves.history()
  var kept = copy history.filter(id => is_there[id]).last_items(keep)
  if history.last() is some(furthest) and loaded_for[furthest] is some(id) { kept.push(id) }
  if step is some(length) {
    var time = Int(start) + length
    while history.first_where(id => saves.all[id].to >= time) is some(first) {
      kept.push(first)
      time += length
    }
  }

  // A file that isn't there is left alone, whether or not it's wanted.
  for id, is_unwanted in Policy { keep, every: step }.unwanted(saves, is_there) {
    may_go = saves.all[id].standing is :abandoned(_) or (history.has(id) and not kept.has(id))
    if is_there[id] { expect is_unwanted == may_go }
  }
}
