// A meter's saved inputs, as each of its reports left them.
//
// A snapshot lists years, and a year lists days. Years and days are parts: files that are named by
// the hash of their contents. So snapshots share whatever hasn't changed, and yet none depends on
// another, or on the meter's latest inputs.
import bytes { Bytes }
import codec
import error
import io
import sha256
import tasks
import time { Date }
import ./hashed
import ./inputs { Day }
import ./meter { MeterId }
import ./numbering { ReportNumber }
import ./saved { History, Reported }

type Hash = [u8; 32]

// `report` is the hash of the report's text.
data Snapshot { number: Int, report: Hash, years: List<Hash> }
data YearPart { days: List<DayLink> }
data DayLink { date: Date, reported_on: Date, part: Hash }
data DayPart { day: Day }

Snapshot is Bytes { is_saved = true }
YearPart is Bytes { is_saved = true }
DayPart is Bytes { is_saved = true }

// A save spends most of its time waiting for the disk.
const parts_saved_at_once = 16

const extension = ".snapshot"

fn home(folder: Path, meter: MeterId) -> Path { "{folder}/{meter}.snapshots" }

// Parts are beside the snapshots, so that saving one also syncs the names that a killed run left.
fn part_file(snapshots: Path, hash: Hash) -> Path { "{snapshots}/{codec.hex(hash)}.part" }

pub fn last_number(folder: Path, meter: MeterId) -> ReportNumber {
  numbering.last_in(home(folder, meter), extension)
}

// The caller holds the folder's lock.
pub fn save(folder: Path, meter: MeterId, number: ReportNumber, report: Str, history: History) {
  // It can't change another report's snapshot, since `save_new` refuses a name that's taken.
  claim never uses files except [io.make_folders, io.save_new, save_part]

  snapshots = home(folder, meter)
  io.make_folders(snapshots)

  links = tasks.map(history.days.keys(), max_tasks: parts_saved_at_once, date => {
    reported = history.days[date]
    part = save_part(snapshots, bytes.encode(DayPart { day: reported.day }))
    DayLink { date, reported_on: reported.on, part }
  })

  years = links
    .group_by(link => link.date.year)
    .map((_, days) => save_part(snapshots, bytes.encode(YearPart { days })))
  snapshot = Snapshot { number: Int(number), report: sha256.sha256(report), years }
  io.save_new(numbering.file(snapshots, number, extension), hashed.wrap(bytes.encode(snapshot)))
}

// A part that's already there is compared, or its damage would spread to every new snapshot.
fn save_part(snapshots: Path, contents: [u8]) -> Hash {
  // A part is only ever given the contents that its name stands for.
  claim never uses files except [files.read, io.save]
  claim before io.save(to, written, durable) {
    durable and to == part_file(snapshots, sha256.sha256(written))
  }

  hash = sha256.sha256(contents)
  path = part_file(snapshots, hash)
  is_intact = (io.read(path) == contents) catch io.Error { reason: :missing, .. } { false }
  if not is_intact { io.save(path, contents) }
  hash
}

// `report` is the text of the copy that has this number now.
pub fn load(folder: Path, meter: MeterId, number: ReportNumber, report: [u8]) -> History {
  snapshots = home(folder, meter)
  path = numbering.file(snapshots, number, extension)
  contents = io.read(path) catch io.Error { reason: :missing, .. } {
    fail error.other("its inputs weren't saved with it, or have been removed")
  }

  body = hashed.unwrap(contents) else fail damaged(path)
  snapshot = bytes.try_decode<Snapshot>(body) else fail damaged(path)
  if snapshot.number != Int(number) or snapshot.report != sha256.sha256(report) {
    fail error.other("its copy isn't the report that {path} was saved for")
  }

  var history = History {}
  for year in snapshot.years {
    for link in load_part<YearPart>(snapshots, year).days {
      part = load_part<DayPart>(snapshots, link.part)
      history.days[link.date] = Reported { on: link.reported_on, day: part.day }
    }
  }

  history
}

fn load_part<T: Bytes<bytes.Anywhere> + Owned>(snapshots: Path, hash: Hash) -> T {
  path = part_file(snapshots, hash)
  contents = io.read(path)
  if sha256.sha256(contents) != hash { fail damaged(path) }
  bytes.try_decode<T>(contents) else fail damaged(path)
}

fn damaged(path: Path) -> error.Error {
  error.other("{path} is damaged, or is from a newer version")
}
