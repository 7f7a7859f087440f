import system { FakeDisk }
import ./inputs { Interval }
import ./samples { date, day_with, interval, settled_day }

with Fs, Disk, FileInfo, FileControl = FakeDisk.new()

fn save_as(number: Int, history: History) {
  save("data", "BAT1", ReportNumber(number), "the text", history)
}

fn loaded(number: Int) -> History? {
  load("data", "BAT1", ReportNumber(number), "the text") catch _ { none }
}

fn day_number(count: Int) -> Date {
  date("2021-10-01").plus_days(count) else panic("it's a date")
}

// Two days, in different years.
fn new_year() -> History {
  var history = History {}
  days = [(date("2026-12-31"), settled_day()), (date("2027-01-01"), day_with([interval(-5, 1, 2)]))]
  history.record(Map.of_pairs(days), date("2027-01-07"))
  history
}

data Revision { day: u8, on: u8, first: Interval }
type Revisions = List<Revision> where it.size <= 8

test "every snapshot reads back exactly, whatever was saved after it" (revisions: Revisions) {
  var history = History {}, expected = List<History>()
  for at, revision in revisions {
    reported = Reported { on: day_number(revision.on), day: day_with([revision.first]) }
    history.days[day_number(Int(revision.day % 8) * 91)] = reported
    save_as(at + 1, history)
    expected.push(history)
  }

  for at, was in expected { expect loaded(at + 1) == was }
  expect loaded(expected.size + 1) is none
}

type Damage = removed | cut_short | flipped(u8)

test "a snapshot with any file lost or damaged is refused, and the next one is whole" (
  which: u8,
  position: u16,
  damage: Damage,
) {
  save_as(1, new_year())
  name = Fs.files.keys()[Int(which) % Fs.files.size]
  at = Int(position) % Fs.files[name].size
  match damage {
    :removed => _ = Fs.files.swap_remove(name)
    :cut_short => Fs.files[name].truncate(at)
    :flipped(bit) => Fs.files[name][at] ^= 1 << (bit % 8)
  }

  expect loaded(1) is none
  save_as(2, new_year())
  expect loaded(2) == new_year()
}

test "a snapshot is refused for another report's text or number" {
  save_as(1, new_year())
  expect load("data", "BAT1", 1, "other text") fails _

  io.rename("data/BAT1.snapshots/000001.snapshot", "data/BAT1.snapshots/000002.snapshot")
  expect loaded(2) is none
}

test "a day that's reported again unchanged adds only a snapshot and a list of its own year" {
  var history = new_year()
  save_as(1, history)
  files_before = Fs.files.size

  history.days[date("2026-12-31")].on = date("2027-01-08")
  save_as(2, history)
  expect Fs.files.size == files_before + 2
}
