// Reads a whole report from a model that was started at time 10.
fn events(report: Str) -> List<Event> {
  var reader = Reader.new(10), all = List<Event>()
  for line in report.lines() { all.push(reader.read(line)) }
  all
}

expect events("loaded 10\n  saved   20 r20\to20 ")
  == [:loaded, :saved(Announced { time: 20, restart: "r20", output: "o20" })]

expect events("loaded 10\nsaved 10 r o") == [:loaded, :nothing_new]

expect events("loaded 0") fails Breach.wrong_start(10, 0)
expect events("loaded 10\nloaded 10") fails Breach.loaded_twice
expect events("saved 20 r o") fails Breach.saved_before_loading
expect events("loaded 10\nsaved 30 a b\nsaved 20 c d") fails Breach.went_back(30, 20)
expect events("loaded 10\nsaved 20 r a\nsaved 30 r b") fails Breach.reused_names(["r"])
expect events("loaded 10\nsaved 20 r o\nsaved 20 r o") fails Breach.reused_names(["r", "o"])
expect events("loaded 10\nsaved 20 same same") fails Breach.reused_names(["same"])

test "a line that makes no sense is a breach" {
  line = each(
    "hello",
    " ",
    "saved 20 r",
    "saved 20 r o extra",
    "saved 20.5 r o",
    "saved 99999999999999999999 r o",
    "saved 20 ../r o",
    "saved 20 r ..",
    "saved 20 r\0 o",
  )
  expect events("loaded 10\n{line}") fails Breach.unreadable(_)
}

test "a line counts only once it's complete" {
  report = "loaded 10\nsaved 200 r200 o200\n"
  size = each(0..=report.size)
  expected = if size == report.size { report } else if size >= 10 { "loaded 10\n" } else { "" }
  expect whole_lines(report[..size]) == expected
}

test "no bytes make the reader panic" (lines: List<List<u8>>) {
  var reader = Reader.new(0)
  for line in lines {
    _ = reader.read(line) catch breach { expect breach.explanation() != "" }
  }
}
