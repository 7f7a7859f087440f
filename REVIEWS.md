# Reviews

## 2027-01-08, at f8afda7

I found four bugs. None of them gives a wrong figure or loses saved data.

Unless a case says otherwise, the meter is BAT1 and the run is for 2026-12-01. Every interval has a final price of 100, and an actual five-minute reading that exports 1,000 kWh, so a day earns 28,800.00.

### What I tried

All of it was with the built program, against local HTTP servers. I didn't try https or power cuts.
- Replies: prices at and past their limits, odd numbers and time labels, repeated, null and missing fields, 999 editions, gzip, and 16 MiB to the byte.
- Failing calls: connections that close, reset or stall at each stage, each form of Retry-After, the edges of 48 s and two minutes, and 18 rate limits.
- Files: odd `--data` paths, links, files cut short, stray names among the copies, a folder replaced during a run, and output that's closed, full or unread.
- Eight runs at once, of which just one reported the change. Signals to 150 runs as they printed and saved, after which `--since` gave each copy's exact total or refused it.
- All 1,926 days at the largest prices and energy, with every interval revised and `--detail`: 7 s and about 900 MB.
- `--brief` with `--since`, dry runs, changes that cancel and days with no data.

### Bugs, worst first

**1. A limit of 20 requests a minute fails an ordinary month, if refused requests count toward it.**
- Input: report 2026-01-01 to 2026-01-31. Each server answers 429, with no Retry-After, if it has had 20 requests in the last 60 s, including those that it refused.
- Right answer: 892,800.00, after a wait. README.md says "A rate limit just makes a report take longer", and NOTES.md excepts only limits of under four a minute. One quiet minute clears this limit.
- What it did: it sent each server about 70 more requests, which kept the limit from ever clearing, and exited with 1 after 120 s: `the peer is busy: 429`. January and February at 30 a minute failed in the same way. January passed in about a minute if refusals didn't count, or came with Retry-After.

**2. A connection that's lost partway through a reply isn't tried again, if the reply gives no length.**
- Input: the market server's first reply is `HTTP/1.0 200 OK`, with no Content-Length, and the connection closes after 5,000 bytes of the prices. Its later replies are whole.
- Right answer: 28,800.00, on the second attempt. NOTES.md gives a request four attempts if it "loses its connection". The program accepts a whole reply that has no length, and tries again after the same cut in one that has a length or chunks.
- What it did: it asked once, and exited with 1: `the response only ended because the connection closed, so it may be incomplete`. It does the same if the connection closes just after the headers. A 503 whose body is bad gzip also gets one attempt, where NOTES.md gives a 503 four.

**3. A run can't save in a folder whose path ends in `/.`.**
- Input: report, and then report with `--data data/.`
- Right answer: a change of 0.00. It's the same folder, and `--dry-run` and `--since 1` both read it by that path. Runs with `--data .` and `--data ./data` save.
- What it did: it exited with 4: `can't lock the saved inputs: "(an invalid path, such as one with a name that's empty, . or .., or contains a slash)": the path or the operation is invalid`.

**4. Three messages give advice that's meant for a programmer.** The right answer is the same outcome, in a user's words, as the ticket in f7e5438 asked of another message.
- A run waits its turn for more than 10 s, and then succeeds. It says `end the run that has it. If that's this run, it has to unlock first. On WASI, a crash may have left a file beside it that ends in .saving~, so remove that`.
- The readings are `{"readings":null}`. It exits with 1, and says ``to read that as empty, give the field an empty default, such as `= []` ``.
- BAT1.reports is a link to a folder outside `data`. It exits with 4, and says to `list the folder in package.stet`, or to `use Path.any_links`.

### For the owner to decide

README.md or NOTES.md allows each of these, but each could hurt a user. I saw them all.
1. **Should `--brief --since` say "No change" when booked days were revised?** After a report of December 1 and 2, one gained 200.00 and the other lost it. `--since 1` and a dry run gave the line, as the ticket asks. A run that saves gave the whole report, though the ticket asks for the line there too. This is the open question in NOTES.md.
2. **Should a first report ever say "No change"?** With `--brief`, a mistyped meter for which the server has no readings gave `No change for BATT1 ... since these days were last reported: earnings 0.00, 0 of 1 day final`, and exited with 0. In a nightly mail, that looks as if the month is being watched.
3. **Should other signs of paging be refused?** After a whole report, the first 100 readings came with `"has_more":true` and a `Link: </p2>; rel="next"` header. A change of -18,800.00 was printed and saved. The other 188 then came back corrected to 900 kWh, and were new data, so `--detail` didn't show their correction.
4. **Should moving the copies away free their numbers?** I moved BAT1.reports to an archive, made a correction of +200.00, and reported. That run became 000001, and replaced the booked report's snapshot. `--brief --since 1` then said "No change", and with the old copy put back, `--since 1` was refused.
5. **Should a day be final with half-hour readings?** A half hour that exported 6,000 kWh, with one interval priced at 10,000, earned 10,500.00 and was final. The true amount could be from 600.00 to 60,000.00.
6. **Should a corrected reading with no price count as a change?** With no prices yet, every reading went from 1,000 to 900 kWh. `--brief` said "No change", and saved them.
7. **Should `Retry-After: 60` twice fail a run?** Each server allowed a request every 0.2 s, and always asked for 60 s. A report of four days failed after 60 s, because refused requests came back together, and a second wait would end just past the two minutes.
8. **Should a run wait for its turn with no limit?** A year's `--detail` that was left unread in a pipe, as under a pager, held up a run for BAT2 in the same folder until it was read.
9. **Should a date in Retry-After go by the server's clock?** A server whose clock and Date header were a minute slow asked for a time 5 s later. It was asked again after 0.2 s.

## 2027-01-08, second review, at 88eea84

The code is the same as above, so I looked where that review didn't, and its cases' defaults hold here too. I found three more bugs. None of them gives a wrong figure or loses saved data.

### What I tried

All of it was with the built program, against local servers. I didn't try a real power cut, a network disk, or a user other than root.
- https: a year's report, an untrusted certificate, one for another host, and handshakes that close, reset or stall. The token went only to the metering server.
- Settings and options: addresses with a path, a query or IPv6, odd tokens, long meter ids, and the first and last dates allowed.
- Replies: Adelaide's clock changes at each length of reading, editions out of order, the same content twice, 1xx statuses, trailers, a gzip bomb, huge exponents and deep nesting.
- Servers that answer one request at a time, limit by queueing or by 503, or close each connection. A limit of four a minute on each server passed.
- A failing disk: 87 runs, each with an error or a kill at one of its calls on the files. The change was always kept or shown again, and `--since` was exact or refused. A trace showed each file and its folder synced before the next step.
- Files: output sent into its own copies and inputs, one data folder inside another, restored inputs, and a folder shared with the program as it was at 193fbad.
- A nightly run of 60 months over five years of saved inputs took 11 s in all.

### Bugs, worst first

**1. A limit of 20 requests a minute fails an ordinary month, if the server queues requests instead of refusing them.**
- Input: report 2026-01-01 to 2026-01-31. The market server answers every request with a whole 200, in the order that they came, and at most one every 3 s.
- Right answer: 892,800.00, in about 90 s. README.md says "A rate limit just makes a report take longer". The same limit passed in 113 s when the server refused with 429, and a request that's sent alone never waits over 3 s.
- What it did: it exited with 1 after 40 s: `can't get the prices for 2026-01-04: no response arrived in time`. That day had the four attempts that NOTES.md promises, but each waited behind the run's own requests. It failed too if the server skipped requests that had been given up. So did a metering server with no limit that works on one request at a time, at 2.6 s each, and at 3 s it failed just a week. At 2.4 s, January passed.

**2. A server that answers one request on each connection often fails a month.**
- Input: report 2026-01-01 to 2026-01-31, with one server for both addresses. It sends a whole HTTP/1.1 reply with a length, and closes the connection 0.1 s later, without having sent `Connection: close`.
- Right answer: 892,800.00. HTTP lets a server close a connection at any time, and this one answers the first request on every new connection. With that header, all 20 runs passed.
- What it did: 16 of 20 runs exited with 1 within 2 s: `the connection was closed or reset without a response`. In each, all four attempts for one day were sent on connections that had already been used. With two such servers, 4 of 10 runs failed. With a delay of 5 ms or less, none did.

**3. Three more messages give advice that's meant for a programmer,** as in bug 4 above. The right answer is the same outcome, in a user's words.
- The built program is copied to another folder by itself. It exits with 101, which README.md doesn't list. It rightly names the stet-tls file that it needs, and then says ``unless main's code is inside `with Tls = tls.Off {} { … }` (see TLS.md)``.
- The prices come with `Content-Encoding: deflate`. It exits with 1, and says `For gzip, set Request.decompress`.
- An https server's certificate is for another host. It exits with 1, and refers to `TLS.md`, which a user doesn't have.

### For the owner to decide

README.md or NOTES.md allows each of these, but each could hurt a user. I saw them all.
1. **Should "No change" be possible when the last kept report has another total?** A correction of +200.00 was printed and kept as 000002.txt, at 29,000.00, and then the inputs couldn't be saved, so that run exited with 4. The market reversed the correction before the next run. That one said `No change ... since these days were last reported: earnings 28,800.00`, so no report shows the -200.00. The same happened, with no failed run to warn of it, after BAT1.inputs was restored from a backup made before report 2.
2. **Should a missing BAT1.inputs stop a run when there are kept reports?** With that file removed, and 000001.txt and its snapshot still there, a correction of +200.00 was printed as +29,000.00 of new data. `--detail` said `No price or meter changes.`, and there was no warning.
3. **Should an edition that vanishes be a price change?** After a report with final edition 2, the server sent only edition 1, as a stale cache would. A change of -200.00 was printed and saved, and the day stayed final.
4. **Should an empty reply wipe out a final day?** `{"editions":[]}` gave -28,800.00, and so did no readings with `"errors":[{"message":"database unavailable"}]`. Both exited with 0. When the prices came back corrected, they were all new data, and only `--since 1` showed the correction.
5. **Should a 503 be waited out for longer?** With no Retry-After, its four attempts take about 0.7 s. So an outage of one second failed a run. So did a limit of 20 requests a second that refuses with 503, on January.
6. **Should a price that's been replaced fail a report?** One provisional price of 0.30000000000000004, for an interval that a final edition 2 covers, stopped all of January with exit 1. It will do so for as long as the server keeps that edition.
7. **Should BAT1.inputs be allowed to be a link?** Linked to a file in the same folder, it's read but can't be saved. Every run printed and kept the same +200.00, and exited with 4. The message says to remove the link, which would make everything new data.
