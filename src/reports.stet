// Reads the lines that the model appends to its report:
//
//     loaded TIME
//     saved TIME RESTART OUTPUT
//
// A save exists only once its line does. Files that are merely lying about may be half written.
import ./saves { Time }

// A file in the model's own folder.
pub type FileName = Text
  where not it.contains("/") and not it.contains("\0") and it is not "" | "." | ".."

pub data Announced { time: Time, restart: FileName, output: FileName }

// `nothing_new` is a save at the time of the one before, as when the request to save comes just
// after the model has saved anyway.
pub type Event = loaded | saved(Announced) | nothing_new

// The model didn't keep its side of the bargain, so nothing more that it reports can be trusted.
pub type Breach =
  | unreadable(line: Text)
  | loaded_twice
  | wrong_start(expected: Time, found: Time)
  | saved_before_loading
  | went_back(from: Time, to: Time)
  | reused_names(List<Text>)

pub fn Breach.explanation(self) -> Text {
  match self {
    :unreadable(line) => "the model reported a line that makes no sense: {line}"
    :loaded_twice => "the model reported loading twice"
    :wrong_start(expected, found) => "the model began at time {found}, and not at {expected}"
    :saved_before_loading => "the model reported a save before it reported loading"
    :went_back(from, to) => "the model went back from time {from} to {to}"
    :reused_names(names) => "the model used a file name twice: {names.join(", ")}"
  }
}

// Returns the lines that are complete. A line that a kill cut short could name the wrong time or
// the wrong file, and still look right.
pub fn whole_lines(bytes: [u8]) -> [u8] {
  claim bytes.starts_with(result) and not bytes[result.size..].has('\n')
  claim result.is_empty() or result.last() == '\n'

  bytes[..(bytes.find_last('\n') else return bytes[..0]) + 1]
}

// Returns the first line, with its newline if it has one yet.
pub fn first_line(bytes: [u8]) -> [u8] { bytes[..(bytes.find('\n') else return bytes) + 1] }

// `time` is the time that the model has to begin at, and later that of its latest save.
pub type Reader {
  pub readonly time: Time,
  pub readonly has_loaded: Bool = false,
  names: Set<Text> = Set(),
}

pub fn Reader.new(time: Time) -> Reader { Reader { time } }

pub fn Reader.read(edit self, line: [u8]) -> Event {
  claim if succeeds and result is :saved(save) {
    old @has_loaded and save.time > old @time and @time == save.time
  } else {
    @time == old @time
  }

  // No line can add a save, or spoil one, before the model has loaded.
  claim if old @has_loaded or succeeds or fails Breach.reused_names(_) { @has_loaded }

  // The line that says so is acted on, once.
  claim (succeeds and result is :loaded) == (@has_loaded and not old @has_loaded)

  text = line.utf8() else fail unreadable(line)
  match text.words().list() {
    ["loaded", time] => @load(time.to_int() else fail unreadable(line))
    ["saved", time, restart, output] => @save(Announced {
      time: time.to_int() else fail unreadable(line),
      restart: FileName.of(restart) else fail unreadable(line),
      output: FileName.of(output) else fail unreadable(line),
    })
    else => fail unreadable(line)
  }
}

fn unreadable(line: [u8]) -> Breach { :unreadable(line.utf8_lossy().first_bytes(200)) }

// Some models quietly begin from scratch when they can't read their restart file.
fn Reader.load(edit self, time: Time) -> Event {
  if @has_loaded { fail Breach.loaded_twice }
  if time != @time { fail Breach.wrong_start(expected: @time, found: time) }
  @has_loaded = true
  :loaded
}

fn Reader.save(edit self, save: Announced) -> Event {
  if not @has_loaded { fail Breach.saved_before_loading }
  var reused = List<Text>()
  for name in [save.restart, save.output] {
    if not @names.add(name) { reused.push(name) }
  }

  if not reused.is_empty() { fail Breach.reused_names(reused) }
  if save.time < @time { fail Breach.went_back(from: @time, to: save.time) }
  if save.time == @time { return :nothing_new }
  @time = save.time
  :saved(save)
}
