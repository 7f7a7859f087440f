// Getting a report's days from the two servers. MARKET_URL and METER_URL say where they are, and
// METER_TOKEN is sent to the metering server, if it's set.
import client
import error
import settings
import tasks
import time { Date }
import web
import ./failures { Failure }
import ./inputs { Day }
import ./market
import ./meter { MeterId }

const days_fetched_at_once = 4

pub data Servers { market: web.Client, meter: web.Client }

pub fn configured_servers() -> Servers {
  market_url = settings.url("MARKET_URL") else fail error.other("MARKET_URL isn't set")
  meter_url = settings.url("METER_URL") else fail error.other("METER_URL isn't set")
  auth = if settings.has("METER_TOKEN") {
    _ = web.origin_for_secrets(meter_url) catch _ {
      fail error.other("METER_TOKEN needs METER_URL to be https, or on this machine")
    }

    web.bearer_from_env("METER_TOKEN", meter_url)
  } else {
    none
  }

  Servers {
    market: web.Client { site: web.site(market_url) },
    meter: web.Client { site: web.site(meter_url), auth },
  }
}

pub fn fetch_days(servers: Servers, meter_id: MeterId, dates: [Date]) -> Map<Date, Day> {
  proved require dates.all_distinct(date => date)

  // No date is left out, added or moved, and each has the day that was fetched for it.
  claim if succeeds { result.keys() == dates }

  claim if succeeds {
    every date, day in result {
      any fetch_day(_, id, asked) returned fetched {
        id == meter_id and asked == date and fetched == day
      }
    }
  }

  // The first failure is reported once, so the client needn't log every attempt. An idle connection
  // is closed before a request that timed out is sent again, in case the server is waiting on it.
  with Http = client.new_pool(idle_timeout: 10s, quiet: true) {
    fetched = tasks.map(
      dates,
      max_tasks: days_fetched_at_once,
      date => (date, fetch_day(servers, meter_id, date)),
    )
    prove every at, pair in fetched { pair.0 == dates[at] }
    Map.of(fetched, pair => pair)
  }
}

fn fetch_day(servers: Servers, meter_id: MeterId, date: Date) -> Day {
  // A day's prices and its readings are both for its own date.
  claim if succeeds {
    any market.fetch_prices(_, priced) returned prices {
      any meter.fetch_readings(_, id, read_on) returned readings {
        priced == date and read_on == date and id == meter_id and result == Day.of(prices, readings)
      }
    }
  }

  (prices, readings) = tasks.all(
    () => market.fetch_prices(servers.market, date) catch e {
      fail Failure { problem: :server, message: "can't get the prices for {date}: {e}" }
    },
    () => meter.fetch_readings(servers.meter, meter_id, date) catch e {
      fail Failure { problem: :server, message: "can't get the readings for {date}: {e}" }
    },
  )
  Day.of(prices, readings)
}
