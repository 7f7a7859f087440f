// The market server, which has every edition of South Australia's five-minute prices.
import error
import json { Json }
import time { Date }
import web
import ./inputs { PerInterval, Price, Rate, intervals_per_day }
import ./market_time { Slot, interval_length, label_time, slot_start }

data Editions is Json { editions: List<Edition> }

// An edition may cover just part of the day, as a correction usually does.
data Edition { edition: Int, status: EditionStatus, prices: List<Row> }
type EditionStatus = provisional | final

// The market labels an interval by its end, so a day's last label has the next day's date.
data Row { interval_end: Text, price: Rate }

// One edition's price for one interval.
data Quote { slot: Slot, edition: Int, price: Price }

pub fn fetch_prices(server: web.Client, date: Date) -> PerInterval<Price?> {
  reply = server.get_json<Editions>("/regions/SA1/prices/{date}")
  latest_quotes(quotes_in(reply.editions, date)).map(quote => quote?.price)
}

fn quotes_in(editions: [Edition], date: Date) -> List<Quote> {
  var quotes = List<Quote>(), seen = Set<(Int, Int)>()
  for edition in editions {
    for row in edition.prices {
      slot = slot_ending(date, row.interval_end)
        else fail error.other("{row.interval_end} isn't the end of one of the day's intervals")
      if seen.has((edition.edition, slot)) {
        fail error.other("edition {edition.edition} has two prices for {row.interval_end}")
      }

      seen.add((edition.edition, slot))
      price = Price { rate: row.price, is_final: edition.status is :final }
      quotes.push(Quote { slot, edition: edition.edition, price })
    }
  }

  quotes
}

fn slot_ending(date: Date, label: Str) -> Slot? {
  // An interval ends where the next one starts.
  claim every slot: Slot {
    (result == slot) == (label_time(label) == slot_start(date, slot + 1))
  }

  end = try market_time.parse_label(label)
  market_time.slot_starting(date, end - interval_length)
}

fn latest_quotes(quotes: [Quote]) -> PerInterval<Quote?> {
  // An interval only gets a price that was published for it.
  claim every slot, chosen in result {
    if chosen is some(quote) { quote.slot == slot and quotes.has(quote) }
  }

  // No price is passed over for an earlier edition's, or for none.
  claim every quote in quotes {
    result[quote.slot] is some(chosen) and chosen.edition >= quote.edition
  }

  var latest = List<Quote?>.filled(intervals_per_day, none)
  for quote in quotes {
    if latest[quote.slot] is some(held) and held.edition > quote.edition { continue }
    latest[quote.slot] = quote
  }

  latest
}
