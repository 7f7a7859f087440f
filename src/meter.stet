// The metering server, which has the current readings of the site's meter.
import error
import json { Json }
import time { Date }
import web
import ./earnings { Direction }
import ./inputs { Energy, PerInterval, Reading, intervals_per_day, units_per_wh }
import ./market_time { Slot, minute, slot_start }
import ./requests

// An id goes into an address and a file's name, so it's kept to characters that are plain in both.
pub type MeterId = Text where is_meter_id(it), "must be letters, digits, - and _"

fn is_meter_id(id: Str) -> Bool {
  not id.is_empty() and id.bytes.all(c => c.is_letter() or c.is_digit() or c is '-' | '_')
}

data Readings is Json { readings: List<Row> }

// The meter labels an interval by its start, in local time. The label's offset from UTC tells apart
// the two hours that read the same when the clocks go back.
data Row { start: Text, minutes: Minutes, export_kwh: Kwh, import_kwh: Kwh, quality: Quality }

type Minutes = Int where it == 5 or it == 15 or it == 30, "must be 5, 15 or 30"
type Kwh = Decimal(3) where 0 <= it <= 10_000_000
type Quality = actual | estimated | substituted

// A Kwh's units are watt-hours.
claim Kwh(1).units == 1000

// A row that's been placed among the market's intervals. It covers `count` of them.
data Span { first: Slot, count: Count, each_interval: Reading }
  where first + count <= intervals_per_day

type Count = Int where 1 <= it <= 6

pub fn fetch_readings(server: web.Client, meter: MeterId, date: Date) -> PerInterval<Reading?> {
  claim if succeeds {
    any requests.get_whole<Readings>(_, _) returned reply {
      is_aligned(result, reply.readings, date) and has_all_energy(result, reply.readings)
    }
  }

  // A well-formed reply is never refused.
  claim if fails {
    requests.get_whole<Readings> failed _ or any requests.get_whole<Readings>(_, _) returned reply {
      not is_well_formed(reply.readings, date)
    }
  }

  start = market_time.start_of(date)
  reply =
    requests.get_whole<Readings>(server, "/meters/{meter}/readings?from={start}&to={start + 24h}")
  readings_in(reply.readings, date)
}

spec fn start_time(row: Row) -> Int? { time.parse(row.start)?.micros() }

// Whether this interval is part of the time that a row measured.
spec fn measures(row: Row, date: Date, slot: Int) -> Bool {
  start_time(row) is some(start) and start <= slot_start(date, slot) < start + row.minutes * minute
}

spec fn metered(row: Row, direction: Direction) -> Int {
  (if direction is :discharging { row.export_kwh } else { row.import_kwh }).units * units_per_wh
}

// Whether a reading is five minutes' worth of a row, and is actual just if the row is.
spec fn is_share(reading: Reading?, row: Row) -> Bool {
  reading?.is_actual == (row.quality is :actual) and every direction: Direction {
    flow(reading, direction) * row.minutes == metered(row, direction) * 5
  }
}

// Each interval has its share of the row that measured it, or no reading if none did.
spec fn is_aligned(readings: [Reading?], rows: [Row], date: Date) -> Bool {
  every slot, reading in readings {
    (reading is none or any row in rows { measures(row, date, slot) }) and every row in rows {
      if measures(row, date, slot) { is_share(reading, row) }
    }
  }
}

spec fn has_all_energy(readings: [Reading?], rows: [Row]) -> Bool {
  every direction: Direction {
    energy_in(readings, direction) == rows.sum(row => metered(row, direction))
  }
}

// Whether a row starts within the day, a whole number of its lengths after midnight.
spec fn is_in_step(row: Row, date: Date) -> Bool {
  any slot in 0..intervals_per_day {
    start_time(row) == slot_start(date, slot) and slot * 5 % row.minutes == 0
  }
}

spec fn is_well_formed(rows: [Row], date: Date) -> Bool {
  every i, row in rows {
    is_in_step(row, date) and every j in 0..i {
      every slot in 0..intervals_per_day {
        not (measures(row, date, slot) and measures(rows[j], date, slot))
      }
    }
  }
}

fn readings_in(rows: [Row], date: Date) -> PerInterval<Reading?> {
  claim if is_well_formed(rows, date) { succeeds }
  claim if succeeds { is_aligned(result, rows, date) }
  claim if succeeds { has_all_energy(result, rows) }

  lay_out(rows.map(row => span_of(row, date))) catch Overlap { index } {
    fail error.other("the reading at {rows[index].start} overlaps another")
  }
}

// Nothing says when in a long reading the energy flowed, so each interval gets an equal share.
fn span_of(row: Row, date: Date) -> Span {
  claim if is_in_step(row, date) { succeeds }
  claim if succeeds { start_time(row) == slot_start(date, result.first) }

  // The shares add up to exactly what the meter read, in each direction.
  claim if succeeds {
    result.count * 5 == row.minutes
      and result.each_interval.discharged * result.count == row.export_kwh.units * units_per_wh
      and result.each_interval.charged * result.count == row.import_kwh.units * units_per_wh
  }

  claim if succeeds { result.each_interval.is_actual == (row.quality is :actual) }

  start = time.parse(row.start) else fail error.other("{row.start} isn't a time with a UTC offset")
  count = row.minutes / 5
  if market_time.slot_starting(date, start) is not some(first) or first % count != 0 {
    fail error.other(
      "{row.start} isn't the start of one of the day's {row.minutes}-minute intervals"
    )
  }

  each_interval = Reading {
    discharged: share(row.export_kwh, count),
    charged: share(row.import_kwh, count),
    is_actual: row.quality is :actual,
  }

  Span { first, count, each_interval }
}

fn share(energy: Kwh, count: Count) -> Energy { energy.units * units_per_wh / count }

// The span at this index covers an interval that an earlier one does.
data Overlap { index: Int }

spec fn covers(span: Span, slot: Int) -> Bool { span.first <= slot < span.first + span.count }

spec fn flow(reading: Reading?, direction: Direction) -> Int {
  known = reading else return 0
  if direction is :discharging { known.discharged } else { known.charged }
}

spec fn energy_in(readings: [Reading?], direction: Direction) -> Int {
  readings.sum(reading => flow(reading, direction))
}

spec fn energy_of(spans: [Span], direction: Direction) -> Int {
  spans.sum(span => flow(span.each_interval, direction) * span.count)
}

fn lay_out(spans: [Span]) -> PerInterval<Reading?> {
  // It only refuses spans that really overlap.
  claim if fails {
    any i, span in spans {
      any j in 0..i {
        any slot in 0..intervals_per_day { covers(span, slot) and covers(spans[j], slot) }
      }
    }
  }

  // Each span's share is in every interval that it covers.
  claim if succeeds {
    every span in spans {
      every slot in 0..intervals_per_day {
        if covers(span, slot) { result[slot] == span.each_interval }
      }
    }
  }

  // No energy is lost, made up or counted twice.
  claim if succeeds {
    every direction: Direction { energy_in(result, direction) == energy_of(spans, direction) }
  }

  // An interval that no span covers is left without a reading.
  claim if succeeds {
    every slot, reading in result {
      reading is none or any span in spans { covers(span, slot) }
    }
  }

  var readings = List<Reading?>.filled(intervals_per_day, none)
  for index, span in spans {
    invariant every at, reading in readings {
      reading is none or any j in 0..index { covers(spans[j], at) }
    }

    for slot in span.first..span.first + span.count {
      invariant every direction: Direction {
        energy_in(readings, direction)
          == energy_of(spans[..index], direction)
            + flow(span.each_interval, direction) * (slot - span.first)
      }

      if readings[slot] is not none { fail Overlap { index } }
      readings[slot] = span.each_interval
    }
  }

  readings
}
