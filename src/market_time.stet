// The market's clock, which is UTC+10 all year. Adelaide's is half an hour behind it in winter, and
// half an hour ahead in summer.
import time { Date }
import zone
import ./inputs { intervals_per_day }

const utc_offset = 10h
pub const interval_length = 5m

// The market settled on half-hour prices before this date, so five-minute ones would be wrong.
pub const first_date = Date { year: 2021, month: 10, day: 1 }

// An interval's position in its day, where 0 is the one that starts at midnight.
pub type Slot = Int where 0 <= it < intervals_per_day

pub fn start_of(date: Date) -> Moment { date.start_of_day() - utc_offset }

pub fn date_at(moment: Moment) -> Date { time.date(moment + utc_offset) }

// Reads one of the market's time labels, such as "2027/01/04 00:05:00".
pub fn parse_label(label: Str) -> Moment? {
  wall = (try zone.parse("%Y/%m/%d %H:%M:%S", label)).local_time()
  wall.date.at(wall.time) - utc_offset
}

// Returns none unless one of this date's intervals starts at exactly that moment.
pub fn slot_starting(date: Date, start: Moment) -> Slot? {
  elapsed = (start - start_of(date)).micros()
  if elapsed % interval_length.micros() != 0 { return none }
  Slot.of(elapsed / interval_length.micros())
}
