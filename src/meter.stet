// The metering server, which has the current readings of the site's meter.
import error
import json { Json }
import time { Date }
import web
import ./earnings { Direction }
import ./inputs { Energy, PerInterval, Reading, intervals_per_day, units_per_wh }
import ./market_time { Slot }

// An id goes into an address and a file's name, so it's kept to characters that are plain in both.
pub type MeterId = Text where is_meter_id(it), "must be letters, digits, - and _"

fn is_meter_id(id: Str) -> Bool {
  not id.is_empty() and id.bytes.all(c => c.is_letter() or c.is_digit() or c is '-' | '_')
}

data Readings is Json { readings: List<Row> }

// The meter labels an interval by its start, in local time. The label's offset from UTC tells apart
// the two hours that read the same when the clocks go back.
data Row { start: Text, minutes: Minutes, export_kwh: Kwh, import_kwh: Kwh, quality: Quality }

type Minutes = Int where it == 5 or it == 15 or it == 30, "must be 5, 15 or 30"
type Kwh = Decimal(3) where 0 <= it <= 10_000_000
type Quality = actual | estimated | substituted

// A row that's been placed among the market's intervals. It covers `count` of them.
data Span { first: Slot, count: Count, each_interval: Reading }
  where first + count <= intervals_per_day

type Count = Int where 1 <= it <= 6

pub fn fetch_readings(server: web.Client, meter: MeterId, date: Date) -> PerInterval<Reading?> {
  start = market_time.start_of(date)
  reply = server.get_json<Readings>("/meters/{meter}/readings?from={start}&to={start + 24h}")
  lay_out(reply.readings.map(row => span_of(row, date))) catch Overlap { index } {
    fail error.other("the reading at {reply.readings[index].start} overlaps another")
  }
}

// Nothing says when in a long reading the energy flowed, so each interval gets an equal share.
fn span_of(row: Row, date: Date) -> Span {
  // The shares add up to exactly what the meter read, in each direction.
  claim if succeeds {
    result.count * 5 == row.minutes
      and result.each_interval.discharged * result.count == row.export_kwh.units * units_per_wh
      and result.each_interval.charged * result.count == row.import_kwh.units * units_per_wh
  }

  claim if succeeds { result.each_interval.is_actual == (row.quality is :actual) }

  start = time.parse(row.start) else fail error.other("{row.start} isn't a time with a UTC offset")
  count = row.minutes / 5
  if market_time.slot_starting(date, start) is not some(first) or first % count != 0 {
    fail error.other(
      "{row.start} isn't the start of one of the day's {row.minutes}-minute intervals"
    )
  }

  each_interval = Reading {
    discharged: share(row.export_kwh, count),
    charged: share(row.import_kwh, count),
    is_actual: row.quality is :actual,
  }

  Span { first, count, each_interval }
}

fn share(energy: Kwh, count: Count) -> Energy { energy.units * units_per_wh / count }

// The span at this index covers an interval that an earlier one does.
data Overlap { index: Int }

spec fn covers(span: Span, slot: Int) -> Bool { span.first <= slot < span.first + span.count }

spec fn flow(reading: Reading?, direction: Direction) -> Int {
  known = reading else return 0
  if direction is :discharging { known.discharged } else { known.charged }
}

spec fn energy_in(readings: [Reading?], direction: Direction) -> Int {
  readings.sum(reading => flow(reading, direction))
}

spec fn energy_of(spans: [Span], direction: Direction) -> Int {
  spans.sum(span => flow(span.each_interval, direction) * span.count)
}

fn lay_out(spans: [Span]) -> PerInterval<Reading?> {
  // Each span's share is in every interval that it covers.
  claim if succeeds {
    every span in spans {
      every slot in 0..intervals_per_day {
        if covers(span, slot) { result[slot] == span.each_interval }
      }
    }
  }

  // No energy is lost, made up or counted twice.
  claim if succeeds {
    every direction: Direction { energy_in(result, direction) == energy_of(spans, direction) }
  }

  // An interval that no span covers is left without a reading.
  claim if succeeds {
    every slot, reading in result {
      reading is none or any span in spans { covers(span, slot) }
    }
  }

  var readings = List<Reading?>.filled(intervals_per_day, none)
  for index, span in spans {
    for slot in span.first..span.first + span.count {
      invariant every direction: Direction {
        energy_in(readings, direction)
          == energy_of(spans[..index], direction)
            + flow(span.each_interval, direction) * (slot - span.first)
      }

      if readings[slot] is not none { fail Overlap { index } }
      readings[slot] = span.each_interval
    }
  }

  readings
}
