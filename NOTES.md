# Notes

## Open questions about the spec
1. Should a misleading Retry-After be able to fail a run, under a limit that one quiet minute clears? The ticket says that such a limit only takes longer, but also that the two minutes and the rules for Retry-After stay. **Where they clash, Retry-After wins.** A server that asks for 60 s twice fails a run. So can one that locks a client out for a minute but asks for less, if that makes twelve 429s or fewer in the first minute. Should a request have more than two minutes then?

## Rules that must always hold
1. The explained changes add up to the difference between reports, to the cent.
2. A change is never blamed on something that didn't change.
3. Charging and discharging within one interval are never netted against each other.
4. A day is final only when every interval has both a final price and an actual reading.
5. Energy is paid at the latest price for the time when it flowed, and none is lost or counted twice.
6. No revision goes unseen: the saved inputs are replaced only after the whole report that explains the change has been printed and kept, and never in part. A kept report is never changed or removed. Whatever happens to its copy, no run removes or replaces a report's snapshot.
7. A run that fails at a server changes nothing that's saved.
8. Waiting and trying again never change a report.
9. `--since N` compares with exactly the inputs as report N left them, whatever has run or been killed since, or else refuses. It changes no file.
10. The detail has every changed interval that's counted, and no other, and adds up to each day's price changes and meter changes to the cent, in all three columns.
11. `--brief` never changes a figure, or which inputs are saved.
12. With `--brief`, a report is either the one "No change" line, or exactly what it would be without the option.
13. `--brief` never says "No change" when the whole report would list a changed day.

## Other rules
- A day is the market's: midnight to midnight at UTC+10 all year, and not Adelaide's. So every day has 288 five-minute intervals, even when the clocks change.
- Earnings are energy at the regional spot price, without loss factors, frequency services, fees or GST.
- If an interval's price and reading both changed, the meter gets the overlap. Price changes are valued at the previous energy, and meter changes at the new price.
- Where an interval had both, a price that's gone is a price change, and a reading that's gone is a meter change. If either comes back, it's new data.
- Each day is compared with the last report that had that day, or with `--since N`, the last up to and including N. So the previous total is for this report's days, and a day that's left out isn't a change. If January 1 to 3 is followed by January 2 to 4, the headline isn't the difference between the two printed totals.
- A revision that can't change earnings yet isn't listed. A reading that's corrected or withdrawn while its interval has no price changes the MWh columns, with no row in the table of changes. Nor is there one for a price whose interval has no reading.
- A day can be final with readings that are longer than five minutes. Their energy is shared equally, even if the battery sold it all in one price spike.
- A day with a substituted reading isn't final until an actual reading replaces it. Until then, the report counts it as estimated.
- A first report needn't be asked for. A mistyped `--data`, another working folder or a meter's id in another case finds no saved inputs, and reports everything as new data.
- An interval earns nothing until it has both a price and a reading. Provisional prices and estimates count. The MWh columns include energy that has no price yet.
- Charging and discharging are each rounded once a day, with half a cent going away from zero. Earnings and totals are sums of those rounded amounts.
- A later provisional edition replaces a final price, and its day stops being final.
- The table of changes lists a day if an interval that had both a price and a reading changed, or another now has both, even when the amounts cancel, or if it became or stopped being final. Confirming a price or an estimate at the same value isn't a change.
- If any request fails, even with a 404, nothing is printed or saved. However long the report is, each request gets four attempts of 50 s if it times out, loses its connection, or gets a 408, 500, 502, 503 or 504. It gives up sooner if those ask it to wait more than 48 s in all. A 429 starts both counts again. One unanswered attempt isn't counted if it may have gone on a reused connection, which is once its server has answered another.
- A request's two minutes begin at its first 429. Its pauses grow from 0.21 s to 4 s, unless Retry-After asks for more, and it's tried once more as the time ends. A 429 that's too damaged to show its Retry-After, as by bad gzip, fails the run at once.
- No new or refused request goes to either server for 61 s after a 429 that asks for a minute or more, or once there have been more than twelve 429s over at least 30 s. That's counted from the latest 429, and is left out if it would end after the two minutes. So a limit that clears in 35 s is waited for as long as one that needs a minute.
- While any request is waiting out a 429, or is being tried again after a timeout, no new one goes to either server. Four days are fetched at once, so a limit of under four requests a minute for each server can still fail a run.
- A reply is refused if it's over 16 MiB, or has a time outside the day that was asked for, two prices for an interval in one edition, readings that overlap, or a reading that doesn't start on a multiple of its length.
- A damaged file of saved inputs stops the run, and is never replaced. Removing it makes everything new data. `--since` doesn't read that file, so earlier reports can still be named, but later ones know nothing of the days that it had.
- A run that's stopped between printing and saving leaves the next report to explain the same changes again. So two copies may explain the same change. `--since` may refuse the stopped report, and never counts it among those that came before a later one.
- A report can be named only while its copy is there, exactly as it was printed. Removing or editing a copy doesn't affect any other report, and the days that it had still count as reported for later ones.
- `--since N` is refused if any of N's inputs are missing or damaged, even for a day that isn't asked for. Such damage doesn't stop an ordinary run, whose own report can be named.
- The N of `--since` is digits alone, so `+2` and `2.0` exit with 2. A number that's too large for any report exits with 4.
- In the detail, a price or a reading that's gone is valued at zero. A Meter row shows `old -> new` only for the direction that changed.
- A day that has never been reported, and has no interval with both a price and a reading, isn't a change. So `--brief` can print its line even for a first report.
- A report's number may outgrow six digits, so 1000000.txt and 1000000.snapshot count. 12.txt, 0000012.txt and a number of 2^63 or more are other names.
- Runs on one machine that save in the same folder take turns. On a network disk, runs on different machines may not.
- A report's date is the day when its run began.
- A meter's id is letters, digits, - and _.
