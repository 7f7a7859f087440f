import ./inputs { Interval }
import ./samples { date, day_with, interval }

fn history_of(intervals: [Interval]) -> History {
  reported = Reported { on: date("2027-01-07"), day: day_with(intervals) }
  History { days: Map.of_pairs([(date("2027-01-04"), reported)]) }
}

test "saved inputs read back exactly" (intervals: List<Interval>) {
  expect decode(encode(history_of(intervals))) == history_of(intervals)
}

test "a file that's changed or cut short anywhere is refused" (position: u16, new_byte: u8?) {
  whole = encode(history_of([interval(-12.5, 100, 200)]))
  var contents = copy whole
  at = Int(position) % contents.size
  if new_byte is some(byte) { contents[at] = byte } else { contents.truncate(at) }
  expect contents == whole or decode(contents) is none
}

// The claims take the file's name as given.
test "meters whose ids differ anywhere have their own files" (length: u8, position: u8) {
  (before, after) = ("1".repeat(position), "1".repeat(length))
  (one, other) = each(("1", "2"), ("1", "11"), ("-", "_"), ("a", "b"))
  expect "{file("data", "{before}{one}{after}")}" != "{file("data", "{before}{other}{after}")}"
}
