// The market server, which has every edition of South Australia's five-minute prices.
import error
import json { Json }
import time { Date }
import web
import ./inputs { PerInterval, Price, Rate, intervals_per_day }
import ./market_time { Slot, interval_length, label_time, slot_start }
import ./requests

data Editions is Json { editions: List<Edition> }

// An edition may cover just part of the day, as a correction usually does.
data Edition { edition: Int, status: EditionStatus, prices: List<Row> }
type EditionStatus = provisional | final

// The market labels an interval by its end, so a day's last label has the next day's date.
data Row { interval_end: Text, price: Rate }

// One edition's price for one interval.
data Quote { slot: Slot, edition: Int, price: Price }

pub fn fetch_prices(server: web.Client, date: Date) -> PerInterval<Price?> {
  claim if succeeds {
    any requests.get_whole<Editions>(_, _) returned reply {
      are_latest_prices(result, reply.editions, date)
    }
  }

  // A well-formed reply is never refused.
  claim if fails {
    requests.get_whole<Editions> failed _ or any requests.get_whole<Editions>(_, _) returned reply {
      not is_well_formed(reply.editions, date)
    }
  }

  reply = requests.get_whole<Editions>(server, "/regions/SA1/prices/{date}")
  prices_in(reply.editions, date)
}

// Whether a row is labeled with the time when this interval ends.
spec fn is_for(row: Row, date: Date, slot: Int) -> Bool {
  label_time(row.interval_end) == slot_start(date, slot + 1)
}

spec fn has_row_for(edition: Edition, date: Date, slot: Int) -> Bool {
  any row in edition.prices { is_for(row, date, slot) }
}

spec fn publishes(edition: Edition, date: Date, slot: Int, price: Price) -> Bool {
  price.is_final == (edition.status is :final)
    and any row in edition.prices { is_for(row, date, slot) and row.price == price.rate }
}

// Each interval has the price and status of the latest edition that has it, or none if none does.
spec fn are_latest_prices(prices: [Price?], editions: [Edition], date: Date) -> Bool {
  every slot, chosen in prices {
    if chosen is some(price) {
      any edition in editions {
        publishes(edition, date, slot, price) and every other in editions {
          if has_row_for(other, date, slot) { other.edition <= edition.edition }
        }
      }
    } else {
      every edition in editions { not has_row_for(edition, date, slot) }
    }
  }
}

// Every row is for one of the day's intervals, and no edition has two for the same one.
spec fn is_well_formed(editions: [Edition], date: Date) -> Bool {
  every i, edition in editions {
    every j, row in edition.prices {
      (any slot in 0..intervals_per_day { is_for(row, date, slot) })
        and every k, other in editions {
          every l, other_row in other.prices {
            if other.edition == edition.edition
                and label_time(other_row.interval_end) == label_time(row.interval_end) {
              k == i and l == j
            }
          }
        }
    }
  }
}

fn prices_in(editions: [Edition], date: Date) -> PerInterval<Price?> {
  claim if is_well_formed(editions, date) { succeeds }
  claim if succeeds { are_latest_prices(result, editions, date) }

  latest_quotes(quotes_in(editions, date)).map(quote => quote?.price)
}

spec fn has_seen(editions: [Edition], date: Date, number: Int, slot: Int) -> Bool {
  any edition in editions {
    edition.edition == number and has_row_for(edition, date, slot)
  }
}

fn quotes_in(editions: [Edition], date: Date) -> List<Quote> {
  claim if is_well_formed(editions, date) { succeeds }

  // No quote is made up.
  claim if succeeds {
    every quote in result {
      any edition in editions {
        edition.edition == quote.edition and publishes(edition, date, quote.slot, quote.price)
      }
    }
  }

  // No row is left out.
  claim if succeeds {
    every edition in editions {
      every row in edition.prices {
        any quote in result {
          quote.edition == edition.edition and is_for(row, date, quote.slot)
        }
      }
    }
  }

  var quotes = List<Quote>(), seen = Set<(Int, Int)>()
  for done, edition in editions {
    invariant every (number, slot) in seen { has_seen(editions[..done], date, number, slot) }

    for at, row in edition.prices {
      invariant every (number, slot) in seen {
        has_seen(editions[..done], date, number, slot)
          or (number == edition.edition
            and any earlier in edition.prices[..at] { is_for(earlier, date, slot) })
      }

      slot = slot_ending(date, row.interval_end)
        else fail error.other("{row.interval_end} isn't the end of one of the day's intervals")
      if seen.has((edition.edition, slot)) {
        fail error.other("edition {edition.edition} has two prices for {row.interval_end}")
      }

      seen.add((edition.edition, slot))
      price = Price { rate: row.price, is_final: edition.status is :final }
      quotes.push(Quote { slot, edition: edition.edition, price })
    }
  }

  quotes
}

fn slot_ending(date: Date, label: Str) -> Slot? {
  // An interval ends where the next one starts.
  claim every slot: Slot {
    (result == slot) == (label_time(label) == slot_start(date, slot + 1))
  }

  end = try market_time.parse_label(label)
  market_time.slot_starting(date, end - interval_length)
}

fn latest_quotes(quotes: [Quote]) -> PerInterval<Quote?> {
  // An interval only gets a price that was published for it.
  claim every slot, chosen in result {
    if chosen is some(quote) { quote.slot == slot and quotes.has(quote) }
  }

  // No price is passed over for an earlier edition's, or for none.
  claim every quote in quotes {
    result[quote.slot] is some(chosen) and chosen.edition >= quote.edition
  }

  var latest = List<Quote?>.filled(intervals_per_day, none)
  for quote in quotes {
    if latest[quote.slot] is some(held) and held.edition > quote.edition { continue }
    latest[quote.slot] = quote
  }

  latest
}
