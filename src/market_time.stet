// The market's clock, which is UTC+10 all year. Adelaide's is half an hour behind it in winter, and
// half an hour ahead in summer.
import time { Date }
import zone
import ./inputs { intervals_per_day }

const utc_offset = 10h
pub const interval_length = 5m

// The market settled on half-hour prices before this date, so five-minute ones would be wrong.
pub const first_date = Date { year: 2021, month: 10, day: 1 }

// An interval's position in its day, where 0 is the one that starts at midnight.
pub type Slot = Int where 0 <= it < intervals_per_day

// Claims give times in microseconds since 1970. They don't use the constants above, so that a slip
// in one of those can't be in its claim too.
pub const minute = 60_000_000
const ten_hours = 600 * minute

pub spec fn slot_start(date: Date, slot: Int) -> Int {
  date.day_number() * 24 * 60 * minute - ten_hours + slot * 5 * minute
}

pub spec fn is_during(date: Date, moment: Moment) -> Bool {
  slot_start(date, 0) <= moment.micros() < slot_start(date, 288)
}

// Dates only go from the year 0 to 9999.
pub spec fn has_date(moment: Moment) -> Bool {
  slot_start(Date { year: 0, month: 1, day: 1 }, 0)
    <= moment.micros()
    < slot_start(Date { year: 9999, month: 12, day: 31 }, 288)
}

// The time that one of the market's labels stands for, if it can be read.
pub spec fn label_time(label: Str) -> Int? {
  wall = (try zone.parse("%Y/%m/%d %H:%M:%S", label)).local_time()
  wall.date.at(wall.time).micros() - ten_hours
}

pub fn start_of(date: Date) -> Moment {
  claim result.micros() == slot_start(date, 0)

  date.start_of_day() - utc_offset
}

pub fn date_at(moment: Moment) -> Date {
  claim if has_date(moment) { is_during(result, moment) }

  time.date(moment + utc_offset)
}

// The time of day when an interval ends, from "00:05" to "24:00".
pub fn end_label(slot: Slot) -> Text {
  minutes = (interval_length * (slot + 1)).seconds() / 60
  "{(minutes / 60).zero_pad(2)}:{(minutes % 60).zero_pad(2)}"
}

// Reads one of the market's time labels, such as "2027/01/04 00:05:00".
pub fn parse_label(label: Str) -> Moment? {
  claim result?.micros() == label_time(label)

  wall = (try zone.parse("%Y/%m/%d %H:%M:%S", label)).local_time()
  wall.date.at(wall.time) - utc_offset
}

// Returns none unless one of this date's intervals starts at exactly that moment.
pub fn slot_starting(date: Date, start: Moment) -> Slot? {
  claim every slot: Slot {
    (result == slot) == (start.micros() == slot_start(date, slot))
  }

  elapsed = (start - start_of(date)).micros()
  if elapsed % interval_length.micros() != 0 { return none }
  Slot.of(elapsed / interval_length.micros())
}
