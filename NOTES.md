# Notes

There are no open questions about the spec.

## Rules that must always hold
1. The explained changes add up to the difference between reports, to the cent.
2. A change is never blamed on something that didn't change.
3. Charging and discharging within one interval are never netted against each other.
4. A day is final only when every interval has both a final price and an actual reading.
5. Energy is paid at the latest price for the time when it flowed, and none is lost or counted twice.
6. No revision goes unseen: the saved inputs are replaced only after the whole report that explains the change has been printed and kept, and never in part. No run changes or removes a kept report or its snapshot, whatever has happened to the other.
7. A run that fails at a server, even with a 404, prints no report and changes nothing that's saved.
8. Waiting and trying again never change a report.
9. `--since N` compares with exactly the inputs as report N left them, whatever has run or been killed since, or else refuses. It changes no file.
10. The detail has every changed interval that's counted, and no other, and adds up to each day's price changes and meter changes to the cent, in all three columns.
11. `--brief` only ever replaces a whole report with the one "No change" line, and never if that report would list a changed day. The figures and the saved inputs are the same either way.

## Other rules

These are the ones that neither SPEC.md nor README.md gives.

### Earnings
- A day is the market's: midnight to midnight at UTC+10 all year, and not Adelaide's. So every day has 288 five-minute intervals, even when the clocks change. A report's date is the day when its run began.
- Earnings are energy at the regional spot price, without loss factors, frequency services, fees or GST. Charging and discharging are each rounded once a day, with half a cent going away from zero.
- An interval earns nothing until it has both a price and a reading. Provisional prices and estimates count. Until it has both, no revision of it is listed, though the MWh columns follow its reading. So `--brief` can print its line even for a first report, if no interval has both.
- A day can be final with readings that are longer than five minutes, even if the battery sold all their energy in one price spike. A substituted reading counts as estimated until an actual one replaces it. A later provisional edition stops a day from being final.

### Changes
- Each day is compared with the last report that had that day. So if January 1 to 3 is followed by January 2 to 4, the headline isn't the difference between the two printed totals.
- If an interval's price and reading both changed, the meter gets the overlap. Price changes are valued at the previous energy, and meter changes at the new price. Confirming a price or an estimate at the same value is neither.
- Where an interval had both, a price that's gone is a price change, and a reading that's gone is a meter change. What's gone is valued at zero, and is new data if it comes back.
- In the detail, a Meter row shows `old -> new` only for the direction that changed.

### Servers
- A reply is refused if it's over 16 MiB, or has a time outside the day that was asked for, two prices for an interval in one edition, readings that overlap, or a reading that doesn't start on a multiple of its length.
- A request is tried again as this table says. While one is waiting out a 429, or is being tried again after a timeout, no new one goes to either server. Four days are fetched at once, so a limit of under four requests a minute for each server can still fail a run.

  | After | What happens |
  |-|-|
  | A timeout, a lost connection, or a 408, 500, 502, 503 or 504 | It gets four attempts, or fewer if they ask it to wait more than 48 s in all. A 429 starts both counts again. One unanswered attempt isn't counted if it may have gone on a reused connection, which is once its server has answered another. |
  | A reply with no length that's cut short, a 503 with bad gzip, or a 429 that's too damaged to show its Retry-After | It gets just that attempt, and the run fails. |
  | Any other 429 | It has two minutes from its first 429, and is tried once more as they end. Its pauses grow from 0.21 s to 4 s, unless Retry-After asks for more. Retry-After wins, and the two minutes aren't extended, even under a limit that a quiet minute would clear. |
  | A 429 that asks for a minute or more, or more than twelve 429s over at least 30 s | No new or refused request goes to either server until 61 s after the latest 429, even if the limit clears sooner. That's left out if it would end after the two minutes. |

### Saved inputs and kept reports
- A first report needn't be asked for. A mistyped `--data`, another working folder or a meter's id in another case finds no saved inputs, and reports everything as new data.
- A damaged file of saved inputs stops the run, and is never replaced. Removing it makes everything new data. `--since` doesn't read that file, so earlier reports can still be named, but later ones know nothing of the days that it had.
- A run that's stopped between printing and saving leaves the next report to explain the same changes again. So two copies may explain the same change. `--since` may refuse the stopped report, and never counts it among those that came before a later one.
- `--since N` needs all of N's inputs, even for days that aren't asked for. Damage to them doesn't stop an ordinary run, whose own report can be named. Removing or editing a copy doesn't affect any other report, and the days that it had still count as reported for later ones.
- A report's number may outgrow six digits, so 1000000.txt and 1000000.snapshot count. 12.txt, 0000012.txt and a number of 2^63 or more are other names.
- On a network disk, runs on different machines may not take turns.

### Options
- A meter's id is letters, digits, - and _.
- The N of `--since` is digits alone, so `+2` and `2.0` exit with 2. A number that's too large for any report exits with 4.
