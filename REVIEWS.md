# Reviews

## 2027-01-08, at b43c39b: no bug found

### What I tried
- **Schedules.** I wrote a separate model in exact fractions, and compared every trader's flows, cuts and curtailments, and the refusals. It agreed on about 4,800 cleared days with ceilings, suspensions, outages, skipped days, clock changes and 1,100 kills. That ran on a copy that could clear days early, with no other change. The rest ran on the program as committed.
- **Odd input.** Misspelled, repeated and null fields, odd names and passwords, the years 1 and 9998, and idempotency keys reused for another body, day or trader.
- **Access.** A stranger and a trader on the operator's reports, an old session after a new password, and a restart that names a trader as the operator.
- **The largest day.** With 200 traders, ceilings and reductions, four clearings racing with 20 traders' nominations took 20 ms. One won, and it had each trader's last accepted nomination.
- **Stored data.** Kills while busy, a second server on the same folder, a linked folder, and each file cut short, altered or removed. The server either refused to start or still had the last write.
- README.md's examples of a first day, a ceiling and a trip print what it says.

### For the owner to decide
I saw each of these, and none breaks a rule in NOTES.md. Unless it says otherwise, periods are 60 minutes, the capacity is 600, the ramp 100, and Ann and Bo have a share of 1 each. Bo's ceiling is 150 forward. The worst come first.

1. **A trader can be far beyond their ceiling, though the ticket says that it must hold.** This is the open question in NOTES.md. In these three cases, it could have been kept without breaking the ramp limit:
   - Tuesday's ceiling is set before Monday is cleared. Bo still ends Monday at 600, and on Tuesday he asks for 150 and is allowed 500, 400, 300, 200, 150. The operator's terms get 200, with no warning. Should Monday look ahead to it?
   - An outage to 100 in that Tuesday's first period brings him within the ceiling, and he's then ramped back out: 100, 200, 300, 200, 150.
   - Bo ends Monday at 240, and Ann at 300. On Tuesday she asks for 0, and Cy is idle with a share of 8. Bo is allowed 190, as Ann gets half of Cy's unused ramp. Should a trader who is beyond their ceiling get it first?
2. **Suspending a trader makes them the last to come off the link.** Both end Monday at 300. On Tuesday Ann asks for 0 and Bo is suspended, and he's allowed 300, 300, 300, 200, 100, 0. After an outage to 0 in period 1, he's put back on: 0, 0, 200, 200, 100, 0.
3. **A leaked operator's password can't be revoked by a restart.** A new OPERATOR_PASSWORD is ignored without a word, and the old one still works. A new OPERATOR_NAME adds a second operator, and the first can still set terms. So if a thief changes the password first, nobody can shut them out. README.md doesn't say so.
4. **An outage that runs to midnight by mistake can't be corrected once the next day is cleared.** Bo has 600, and the operator enters periods 5 to 24 for 5 to 7, and clears the next day. The correction gets 409 `unreachable`, so Bo stays curtailed for 17 hours that the cable was up.
5. **Terms beyond a day with no terms are accepted, and then not planned for.** Wednesday has a capacity of 0 and a ramp of 10, and Tuesday has no terms yet. Monday is cleared to end at 600, and Tuesday's true ramp of 10 then gets 409.
6. **A day that's cleared late shows flows that never ran.** Cleared nine hours in, Bo is shown 100, 200 and so on from midnight, and 600 for the present hour, though the link is at rest. Only an outage that the operator remembers to enter corrects it.
7. **With two traders, a cut gives away the other's flow.** Ann asks for 400 from rest, and reads that she's allowed 250 under a ramp of 100. So she knows that Bo has -150.
8. **Traders keep flows on a dead cable.** Ann has 400 and Bo -150. With an outage to 0 both ways, they're revised to 150 and -150.
9. **Holding a flow gives no right to keep it.** Ann ends Monday at 450 and Bo at 150. Tuesday's capacity is 599, and they ask for 450 and 400. Ann drops to 300 at once, and Bo gets 299.
10. **The largest terms get 413 if they're indented by four spaces.** That's the ticket's case 7 with shares of 1,000,000, which then takes 66,640 bytes. Indented by two it fits. Neither README.md nor NOTES.md gives the limit of 64 KiB.
