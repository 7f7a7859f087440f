# Reviews

## 2027-01-08, at f8afda7

I found four bugs. None of them gives a wrong figure or loses saved data.

Unless a case says otherwise, the meter is BAT1 and the run is for 2026-12-01. Every interval has a final price of 100, and an actual five-minute reading that exports 1,000 kWh, so a day earns 28,800.00.

### What I tried

All of it was with the built program, against local HTTP servers. I didn't try https or power cuts.
- Replies: prices at and past their limits, odd numbers and time labels, repeated, null and missing fields, 999 editions, gzip, and 16 MiB to the byte.
- Failing calls: connections that close, reset or stall at each stage, each form of Retry-After, the edges of 48 s and two minutes, and 18 rate limits.
- Files: odd `--data` paths, links, files cut short, stray names among the copies, a folder replaced during a run, and output that's closed, full or unread.
- Eight runs at once, of which just one reported the change. Signals to 150 runs as they printed and saved, after which `--since` gave each copy's exact total or refused it.
- All 1,926 days at the largest prices and energy, with every interval revised and `--detail`: 7 s and about 900 MB.
- `--brief` with `--since`, dry runs, changes that cancel and days with no data.

### Bugs, worst first

**1. A limit of 20 requests a minute fails an ordinary month, if refused requests count toward it.**
- Input: report 2026-01-01 to 2026-01-31. Each server answers 429, with no Retry-After, if it has had 20 requests in the last 60 s, including those that it refused.
- Right answer: 892,800.00, after a wait. README.md says "A rate limit just makes a report take longer", and NOTES.md excepts only limits of under four a minute. One quiet minute clears this limit.
- What it did: it sent each server about 70 more requests, which kept the limit from ever clearing, and exited with 1 after 120 s: `the peer is busy: 429`. January and February at 30 a minute failed in the same way. January passed in about a minute if refusals didn't count, or came with Retry-After.

**2. A connection that's lost partway through a reply isn't tried again, if the reply gives no length.**
- Input: the market server's first reply is `HTTP/1.0 200 OK`, with no Content-Length, and the connection closes after 5,000 bytes of the prices. Its later replies are whole.
- Right answer: 28,800.00, on the second attempt. NOTES.md gives a request four attempts if it "loses its connection". The program accepts a whole reply that has no length, and tries again after the same cut in one that has a length or chunks.
- What it did: it asked once, and exited with 1: `the response only ended because the connection closed, so it may be incomplete`. It does the same if the connection closes just after the headers. A 503 whose body is bad gzip also gets one attempt, where NOTES.md gives a 503 four.

**3. A run can't save in a folder whose path ends in `/.`.**
- Input: report, and then report with `--data data/.`
- Right answer: a change of 0.00. It's the same folder, and `--dry-run` and `--since 1` both read it by that path. Runs with `--data .` and `--data ./data` save.
- What it did: it exited with 4: `can't lock the saved inputs: "(an invalid path, such as one with a name that's empty, . or .., or contains a slash)": the path or the operation is invalid`.

**4. Three messages give advice that's meant for a programmer.** The right answer is the same outcome, in a user's words, as the ticket in f7e5438 asked of another message.
- A run waits its turn for more than 10 s, and then succeeds. It says `end the run that has it. If that's this run, it has to unlock first. On WASI, a crash may have left a file beside it that ends in .saving~, so remove that`.
- The readings are `{"readings":null}`. It exits with 1, and says ``to read that as empty, give the field an empty default, such as `= []` ``.
- BAT1.reports is a link to a folder outside `data`. It exits with 4, and says to `list the folder in package.stet`, or to `use Path.any_links`.

### For the owner to decide

README.md or NOTES.md allows each of these, but each could hurt a user. I saw them all.
1. **Should `--brief --since` say "No change" when booked days were revised?** After a report of December 1 and 2, one gained 200.00 and the other lost it. `--since 1` and a dry run gave the line, as the ticket asks. A run that saves gave the whole report, though the ticket asks for the line there too. This is the open question in NOTES.md.
2. **Should a first report ever say "No change"?** With `--brief`, a mistyped meter for which the server has no readings gave `No change for BATT1 ... since these days were last reported: earnings 0.00, 0 of 1 day final`, and exited with 0. In a nightly mail, that looks as if the month is being watched.
3. **Should other signs of paging be refused?** After a whole report, the first 100 readings came with `"has_more":true` and a `Link: </p2>; rel="next"` header. A change of -18,800.00 was printed and saved. The other 188 then came back corrected to 900 kWh, and were new data, so `--detail` didn't show their correction.
4. **Should moving the copies away free their numbers?** I moved BAT1.reports to an archive, made a correction of +200.00, and reported. That run became 000001, and replaced the booked report's snapshot. `--brief --since 1` then said "No change", and with the old copy put back, `--since 1` was refused.
5. **Should a day be final with half-hour readings?** A half hour that exported 6,000 kWh, with one interval priced at 10,000, earned 10,500.00 and was final. The true amount could be from 600.00 to 60,000.00.
6. **Should a corrected reading with no price count as a change?** With no prices yet, every reading went from 1,000 to 900 kWh. `--brief` said "No change", and saved them.
7. **Should `Retry-After: 60` twice fail a run?** Each server allowed a request every 0.2 s, and always asked for 60 s. A report of four days failed after 60 s, because refused requests came back together, and a second wait would end just past the two minutes.
8. **Should a run wait for its turn with no limit?** A year's `--detail` that was left unread in a pipe, as under a pager, held up a run for BAT2 in the same folder until it was read.
9. **Should a date in Retry-After go by the server's clock?** A server whose clock and Date header were a minute slow asked for a time 5 s later. It was asked again after 0.2 s.
