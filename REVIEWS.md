# Reviews

## 2027-01-08, at b43c39b: no bug found

### What I tried
- **Schedules.** I wrote a separate model in exact fractions, and compared every trader's flows, cuts and curtailments, and the refusals. It agreed on about 4,800 cleared days with ceilings, suspensions, outages, skipped days, clock changes and 1,100 kills. That ran on a copy that could clear days early, with no other change. The rest ran on the program as committed.
- **Odd input.** Misspelled, repeated and null fields, odd names and passwords, the years 1 and 9998, and idempotency keys reused for another body, day or trader.
- **Access.** A stranger and a trader on the operator's reports, an old session after a new password, and a restart that names a trader as the operator.
- **The largest day.** With 200 traders, ceilings and reductions, four clearings racing with 20 traders' nominations took 20 ms. One won, and it had each trader's last accepted nomination.
- **Stored data.** Kills while busy, a second server on the same folder, a linked folder, and each file cut short, altered or removed. The server either refused to start or still had the last write.
- README.md's examples of a first day, a ceiling and a trip print what it says.

### For the owner to decide
I saw each of these, and none breaks a rule in NOTES.md. Unless it says otherwise, periods are 60 minutes, the capacity is 600, the ramp 100, and Ann and Bo have a share of 1 each. Bo's ceiling is 150 forward. The worst come first.

1. **A trader can be far beyond their ceiling, though the ticket says that it must hold.** This is the open question in NOTES.md. In these three cases, it could have been kept without breaking the ramp limit:
   - Tuesday's ceiling is set before Monday is cleared. Bo still ends Monday at 600, and on Tuesday he asks for 150 and is allowed 500, 400, 300, 200, 150. The operator's terms get 200, with no warning. Should Monday look ahead to it?
   - An outage to 100 in that Tuesday's first period brings him within the ceiling, and he's then ramped back out: 100, 200, 300, 200, 150.
   - Bo ends Monday at 240, and Ann at 300. On Tuesday she asks for 0, and Cy is idle with a share of 8. Bo is allowed 190, as Ann gets half of Cy's unused ramp. Should a trader who is beyond their ceiling get it first?
2. **Suspending a trader makes them the last to come off the link.** Both end Monday at 300. On Tuesday Ann asks for 0 and Bo is suspended, and he's allowed 300, 300, 300, 200, 100, 0. After an outage to 0 in period 1, he's put back on: 0, 0, 200, 200, 100, 0.
3. **A leaked operator's password can't be revoked by a restart.** A new OPERATOR_PASSWORD is ignored without a word, and the old one still works. A new OPERATOR_NAME adds a second operator, and the first can still set terms. So if a thief changes the password first, nobody can shut them out. README.md doesn't say so.
4. **An outage that runs to midnight by mistake can't be corrected once the next day is cleared.** Bo has 600, and the operator enters periods 5 to 24 for 5 to 7, and clears the next day. The correction gets 409 `unreachable`, so Bo stays curtailed for 17 hours that the cable was up.
5. **Terms beyond a day with no terms are accepted, and then not planned for.** Wednesday has a capacity of 0 and a ramp of 10, and Tuesday has no terms yet. Monday is cleared to end at 600, and Tuesday's true ramp of 10 then gets 409.
6. **A day that's cleared late shows flows that never ran.** Cleared nine hours in, Bo is shown 100, 200 and so on from midnight, and 600 for the present hour, though the link is at rest. Only an outage that the operator remembers to enter corrects it.
7. **With two traders, a cut gives away the other's flow.** Ann asks for 400 from rest, and reads that she's allowed 250 under a ramp of 100. So she knows that Bo has -150.
8. **Traders keep flows on a dead cable.** Ann has 400 and Bo -150. With an outage to 0 both ways, they're revised to 150 and -150.
9. **Holding a flow gives no right to keep it.** Ann ends Monday at 450 and Bo at 150. Tuesday's capacity is 599, and they ask for 450 and 400. Ann drops to 300 at once, and Bo gets 299.
10. **The largest terms get 413 if they're indented by four spaces.** That's the ticket's case 7 with shares of 1,000,000, which then takes 66,640 bytes. Indented by two it fits. Neither README.md nor NOTES.md gives the limit of 64 KiB.

## 2027-01-08, a second review, at 108c502: no bug found

### What I tried
I looked where the first review didn't, all on the program as committed. Cases that needed time to pass ran in tests with a simulated clock, which I didn't commit.
- **Going back a release.** Each of the three older builds refused data that had a suspension, an outage or a ceiling that it didn't know, and left it intact. They opened the rest. A key from the oldest build still changed nothing when it was retried on each later one.
- **Running out of room.** Full memory, and a limit on file size, each gave 507. The last accepted write survived a restart, and a refused clearing published nothing. Ten traders with keys of 8,000 bytes didn't shut out another.
- **Years of data.** Five years of cleared days for 200 idle traders took 190 MB, and restarted in under a second. With ten years of the largest terms set ahead, a clearing took 0.23 s.
- **A change during a request.** A half-sent nomination was refused after a logout, a new password, a suspension or a ceiling. Races to add a name or change a password had one winner. Ten clean stops while busy lost nothing.
- **Deadlines.** Nominations close at local midnight on both days that the clocks change, and on the days after. Sending a write slowly doesn't give it an earlier time.
- **Password guessing,** which the first review didn't finish. Four guessers at one address got 34 tries in two minutes. Neither the log nor the data had a plain password.
- **Odd numbers and dates,** such as `1e2`, `100.5`, `-0`, 2^64 + 100 and `2027-1-9`. None was misread.
- README.md's steps for an outage past midnight, several missed days and a stolen account work as it says.

### For the owner to decide
These are in addition to the ten above, with the same terms unless it says otherwise. I saw each of them, and the worst come first.

1. **A suspended trader can be held at full flow while another builds a new one.** Bo ends Monday at -600 and Ann at 0. On Tuesday he's suspended, and she asks for 1,200. He's allowed -600 for twelve hours, while she rises to 1,200 on the 600 MW link. He could have been off in six. In item 2 above, Ann was at least coming down. Should a return toward 0 get the ramp first?
2. **An outage with no direction is accepted, and curtails nothing.** `{"first_period": 10, "last_period": 12}` gets 200, and the link stays at 600. README.md says to give both directions, but that entry can only be a mistake. Should it get 400?
3. **Odd megawatts go to the same names in every period, so they pile up.** Forty traders with equal shares each ask for 100, in 15-minute periods with a ramp of 25. After six hours the first 25 names have 24 MW each, and the last 15 have had nothing. Over the day that's 345 MWh each against 270. Should ties take turns?
4. **One edit of the terms can silently undo another.** Two of the operator's clients read the terms. One suspends Bo, and the other then adds a ceiling for Ann to its copy. Both get 200, and Bo can nominate again. An `If-Match` header is ignored.
5. **A trader who makes room for an hour can be held to it for six.** Bo asks for -500 in period 1 and then 0, and Ann for 1,000. He's allowed -500, -450, -400, -350, -300, -250, 0, while she rises from 600 to 850.
6. **An outage can put a trader beyond a ceiling that they had kept to.** This is the third case of NOTES.md's open question. On Monday Ann asks for 500 and Bo -200, but 400 and 0 in period 24. On Tuesday they ask for 500 and 0, and his ceiling is 50 in reverse. After a forward outage to 0 in Monday's period 23, his Tuesday is revised to -100, -50, 0.
7. **A stranger who shares the operator's address can keep them from logging in.** During the guessing, the right password got 429 nine times running. Other addresses, other names and open sessions worked. That's the library's way, but it matters behind a proxy, and README.md doesn't mention STET_BEHIND_PROXY.
8. **Losing the data folder is easy to miss.** If it's gone at a restart, the server starts with no data and the link at 0. The log warns of that and suggests DATA_THERE=1, but README.md mentions neither that nor backups. If the folder is swapped for a copy while the server runs, a few more writes can go to the old one, and the rest get 503, while `/healthz` still says ok.
9. **A stray day's terms can't be listed or removed.** Before any day is cleared, terms sent with last year's date get 200. Clearing tomorrow then gets 409 "An earlier day has to be cleared first", which doesn't say which.
