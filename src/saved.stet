// The inputs of earlier reports. Each meter has one file, which is only ever replaced whole.
import bytes { Bytes }
import error
import io
import time { Date }
import ./hashed
import ./inputs { Day }
import ./meter { MeterId }

// A day's inputs, as they were in the last report that had it.
pub data Reported { on: Date, day: Day }

pub data History { days: Map<Date, Reported> = Map() }

History is Bytes { is_saved = true }

// Each of the days is there as it was reported today, whatever it holds, and no other has changed.
pub spec fn is_recorded(now: History, was: History, days: Map<Date, Day>, today: Date) -> Bool {
  every date: Date {
    if days.get(date) is some(day) {
      now.days.get(date) is some(reported) and reported.on == today and reported.day == day
    } else {
      now.days.get(date) == was.days.get(date)
    }
  }
}

pub fn History.record(edit self, take days: Map<Date, Day>, today: Date) {
  claim is_recorded(self, old self, old days, today)

  spec entries = days.entry_list()
  spec var done = 0
  for date, day in take days {
    invariant every at in 0..done {
      @days.get(entries[at].key) is some(reported)
        and reported.on == today
        and reported.day == entries[at].value
    }

    invariant every other: Date {
      (old days).has(other) or @days.get(other) == (old @days).get(other)
    }

    @days[date] = Reported { on: today, day }
    spec done += 1
  }
}

fn file(folder: Path, meter: MeterId) -> Path { "{folder}/{meter}.inputs" }

// Waits for any other run that's going to save in this folder.
pub fn lock(folder: Path) -> io.Lock {
  // A run does this before its report is printed, so it mustn't touch the saved inputs.
  claim never uses files except [io.make_folders, io.lock]

  io.make_folders(folder)
  io.lock("{folder}/")
}

pub fn load(folder: Path, meter: MeterId) -> History {
  // Only a missing file counts as no history. Any other failure would make everything new data.
  claim if succeeds {
    (any io.read(from, _) returned contents {
      from == file(folder, meter) and decode(contents) == result
    })
      or (result.days.is_empty()
        and any io.read(from, _) failed e { from == file(folder, meter) and e.reason is :missing })
  }

  path = file(folder, meter)
  contents = io.read(path) catch io.Error { reason: :missing, .. } { return History {} }
  decode(contents) else fail error.other("{path} is damaged, or is from a newer version")
}

pub fn save(folder: Path, meter: MeterId, history: History) {
  // It's written in one piece, where `load` looks for it.
  claim never uses files except [io.save]
  claim before io.save(to, _, _) { to == file(folder, meter) }
  claim if succeeds {
    any io.save(to, contents, durable) returned _ {
      to == file(folder, meter) and durable and contents == encode(history)
    }
  }

  io.save(file(folder, meter), encode(history))
}

fn encode(history: History) -> List<u8> {
  claim if decode(result) returns decoded { decoded == history }

  hashed.wrap(bytes.encode(history))
}

fn decode(contents: [u8]) -> History? { bytes.try_decode<History>(try hashed.unwrap(contents)) }
