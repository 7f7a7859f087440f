import ./inputs { Price, Reading }
import ./samples { day_with, interval }

fn between(was: [Interval], now: [Interval]) -> Revision { explain(day_with(was), day_with(now)) }

fn effect(intervals: Int, discharging: earnings.Dollars, charging: earnings.Dollars) -> Effect {
  Effect { intervals, amount: Earnings { discharging, charging } }
}

fn Revision.effects(self) -> (Effect, Effect, Effect) { (@prices, @meter, @new_data) }

const nothing = Effect {}

test "a corrected price is a price change, in both directions" {
  expect between([interval(100, 2000, 500)], [interval(-20, 2000, 500)]).effects()
    == (effect(1, -240, 60), nothing, nothing)
}

test "a corrected reading is a meter change, even if its net is the same" {
  expect between([interval(100, 2000, 500)], [interval(100, 2300, 800)]).effects()
    == (nothing, effect(1, 30, -30), nothing)
}

test "when both change, the price is valued at the old energy, and the energy at the new price" {
  expect between([interval(100, 1000, 0)], [interval(150, 3000, 0)]).effects()
    == (effect(1, 50, 0), effect(1, 300, 0), nothing)
}

test "an interval that's complete for the first time is new data, whatever it had before" {
  earlier = interval(999, 7, 7)
  was = each(Interval {}, Interval { price: earlier.price }, Interval { reading: earlier.reading })
  expect between([was], [interval(100, 1000, 0)]).effects() == (nothing, nothing, effect(1, 100, 0))
}

test "a withdrawn price is a price change, and a withdrawn reading is a meter change" {
  was = interval(100, 1000, 0)
  lost = effect(1, -100, 0)
  expect between([was], [Interval { ..was, price: none }]).effects() == (lost, nothing, nothing)
  expect between([was], [Interval { ..was, reading: none }]).effects() == (nothing, lost, nothing)
  expect between([was], []).effects() == (lost, effect(1, 0, 0), nothing)
}

test "confirming a price or an estimate changes nothing" {
  unsettled = Interval {
    price: Price { rate: 100, is_final: false },
    reading: Reading { discharged: 6000, charged: 0, is_actual: false },
  }

  expect between([unsettled], [interval(100, 1, 0)]).effects() == (nothing, nothing, nothing)
}

test "three changes of under half a cent add up to the cent that they make together" {
  revision = between(
    [interval(0, 1, 0), interval(4, 0, 0)],
    [interval(4, 1, 0), interval(4, 1, 0), interval(4, 1, 0)],
  )
  expect revision.previous.net() == 0 and revision.current.net() == 0.01
  expect revision.effects() == (effect(1, 0, 0), effect(1, 0.01, 0), effect(1, 0, 0))
}

test "a total adds up each cause" {
  sum = total([
    between([interval(100, 1000, 0)], [interval(150, 3000, 0)]),
    between([interval(10, 0, 1000)], [interval(20, 0, 1000), interval(70, 1000, 0)]),
  ])
  expect sum.previous == Earnings { discharging: 100, charging: -10 }
  expect sum.effects() == (effect(2, 50, -10), effect(1, 300, 0), effect(1, 70, 0))
  expect sum.current == Earnings { discharging: 520, charging: -20 }
}
