# Notes

## Open questions about the spec
The spec is a brief, so each of these was decided here. The owner should confirm them.

1. **What do the two servers send?** The spec names no API. README.md gives the one that's assumed, which follows the habits of Australia's National Electricity Market. A real provider's would need changes to src/market.stet and src/meter.stet.
2. **Whose day is a day?** The market's: midnight to midnight at UTC+10 all year, and not Adelaide's. So every day has 288 five-minute intervals, even when the clocks change.
3. **If an interval's price and reading both changed, which gets the overlap?** The meter. Price changes are valued at the previous energy, and meter changes at the new price.
4. **What if data that was reported disappears?** The spec has no cause for that. A price that's gone is a price change, and a reading that's gone is a meter change. If either comes back, it's new data.
5. **What's the previous report, when two reports cover different days?** Each day is compared with the last report that had that day. So the previous total is for this report's days, and a day that's left out isn't a change.
6. **Is anything else part of earnings?** No. They're energy at the regional spot price, without loss factors, frequency services, fees or GST.

## Rules that must always hold
1. The explained changes add up to the difference between reports, to the cent.
2. A change is never blamed on something that didn't change.
3. Charging and discharging within one interval are never netted against each other.
4. A day is final only when every interval has both a final price and an actual reading.
5. Energy is paid at the latest price for the time when it flowed, and none is lost or counted twice.
6. No revision goes unseen: the saved inputs are replaced only after the report that explains them has been printed, and never in part.
