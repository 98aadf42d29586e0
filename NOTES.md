# Notes

## Open question
**Should rises and falls count their odd megawatts separately?** They share one count, so when the link swings, one trader can get every odd megawatt up and another every one down. Under a ramp of 25, two equal traders who ask for 100 and -100 in turn end 24 periods at 12 and -12.

## Rules that must always hold
1. The link's flow never exceeds its capacity, in either direction.
2. The link's flow never changes by more than the ramp limit, including the step from the previous day. The one exception is the revised flow's drop exactly to an outage's capacity. A published day's first step is measured from the revised flow when it was cleared.
3. Traders' whole megawatts add up exactly to the link's flow.
4. A change that eases the breached ramp limit is never trimmed on account of that limit. At midnight, a trader's change is from the revised flow that they themselves ended the day with, which for a published schedule is as it stood at clearing.
5. Every cut has a true reason: the requests broke the limit that it names, and the link is run right up to that limit.
6. A trader who is cut still gets at least their share of the room that the returns leave, rounded down. A suspended trader's share counts as 0.
7. Only a trader can change their own nomination, no other trader can read it or their schedule, and a published schedule never changes. A cleared day's outages and revised flows are all that can change, and revised flows are as private as published ones.
8. Terms that were accepted can always be reached when their day is cleared.
9. What a suspended trader nominated makes no difference to anyone's schedule that day, or to the link's.
10. Suspending never alters a nomination or a published schedule. A suspension that's lifted before clearing leaves no trace in the schedules.
11. Rules 1 to 3 hold whoever is suspended.
12. Rules 1 to 6, 9, 19 and 20 cover revised flows too, in whatever order days are cleared and outages replaced.
13. The link's revised flow lies between 0 and its published flow, and within every outage's capacity.
14. No outage alters a published opening, request, flow or cut, or leaves accepted terms out of reach.
15. A trader who starts a day within their ceiling, both as published and as revised, stays within it in both directions, allowed and revised. Otherwise rules 1 to 6 and 12 outrank the ceiling. An allowed flow is then beyond it only while the ramp limit holds back its return, and never moves further out. A revised flow is never further out than both the allowed flow and the revised one before it.
16. What a trader nominated beyond their ceiling makes no difference to anyone's schedule.
17. A ceiling never alters a nomination. One that's lifted before clearing leaves no trace in the schedules.
18. An operator who has been replaced can never read or change anything again. A start that adds an operator replaces every earlier one, and a start that adds nobody replaces nobody.
19. While the ramp limit holds back a return, no other kind of change gets any of that limit's room. A return is the part of a trader's requested change that brings their previous flow back toward their ceiling from beyond it. For this, one who is suspended, or isn't in the day's shares, has a ceiling of 0.
20. The link's flow follows from the traders' total flow and total request alone, however its room is divided among them.

## Other rules that a user would notice
- The link starts at 0, so the service has to start on a link that's at rest.
- Terms are refused if the link can't ramp from its revised flow in time for them. Unless an outage has brought that down, the operator has to taper the capacity.
- Looking ahead stops at a day with no terms, both when terms are set and when outages are replaced.
- The ramp limit outranks a trader's wish to come down. One who asks for 0 can be left carrying flow until the link has ramped down.
- Capacity goes by the same shares as the ramp, and holding a flow gives no right to keep it. So 1 MW less capacity can move a trader a long way.
- A cut's reason outranks the secrecy of the others' combined flow. A trader may work that out from their own schedule, and with two traders it's the other one's.
- If the net request breaks both the ramp limit and the capacity, the tighter one is the reason for every cut in that period, and the ramp wins a tie. A capacity cut can fall on a trader who is easing the ramp.
- Returns that don't all fit divide the ramp's room equally, whatever their shares, and what one doesn't need goes to the rest. The rest of a returning trader's change goes by share, and so does a capacity or an outage.
- An odd megawatt goes to the largest remainder. Under a ramp limit, a tie goes to whoever has had the fewest under either ramp limit so far that day, tied for or not, and then to the first name in alphabetical order. That includes dividing among returns, and among shares of 0. Revised flows keep their own count.
- Under a capacity or an outage, a tie for an odd megawatt goes to the first name, and none is counted.
- Traders with a share of 0 divide equally whatever the others leave, up to the whole link.
- Only a trader who is listed in a day's shares may nominate for it. One who submits nothing asks for 0. One who isn't listed, but has a flow from the day before, asks for 0 with a share of 0. Anyone else has no schedule that day.
- The step across midnight is held to the new day's ramp limit.
- Traders may nominate for any later day that has terms, until it's cleared or starts. Until then, a nomination can be replaced. To withdraw it, a trader sends zeros.
- Terms can be replaced until the day is cleared. Once someone has nominated, the period length is fixed, and that trader can't be dropped from the shares, even if they're suspended. Their share can be 0.
- A day's terms may have a list `suspended`, which is empty if it's left out, as in data from before it existed. Each name has to be in that day's shares and come only once, or the terms get 400 `bad_suspension`. Everyone who can read the terms sees the list as it was given.
- A suspension is for that day alone. The operator sets or lifts it by replacing the terms.
- A suspended trader who nominates for that day gets 403 `suspended`, ahead of `cleared`, `closed` and `wrong_period_count`. An earlier nomination is kept, they can still read it, and it counts again if the suspension is lifted before clearing.
- Retrying a nomination from before the suspension, under its idempotency key, gets the first reply and changes nothing.
- At clearing, a suspended trader asks for 0 in every period with a share of 0, and the reports show that request. Any flow from the day before is ramped down as a return. They still get a schedule, and every trader's schedule says whether they were `suspended`.
- A day's terms may have `ceilings`, by trader's name, each in the form and limits of `capacity`. It's empty if it's left out, as in data from before it existed, and a trader who isn't named has no ceiling. A name that isn't in that day's shares gets 400 `bad_ceiling`. Everyone who can read the terms sees them.
- A ceiling is for that day alone, so the day before doesn't look ahead to it, and it never makes terms or outages `unreachable`. The operator sets, changes or lifts it by replacing the terms, whether or not the trader has nominated.
- An outage on the day before can leave a trader's revised flow beyond their ceiling. After an outage on the day itself, it can rise beyond the ceiling again, as far as the allowed flow.
- A nomination with any flow beyond the trader's ceiling gets 400 `over_ceiling`, after every other refusal. Retrying one from before the ceiling, under its idempotency key, gets the first reply and changes nothing.
- At clearing, a nominated flow that's beyond the ceiling counts as a request for the ceiling, and the reports show that request, with no cut for the difference. The trader keeps their share. Their schedule shows the `ceiling` if they had one, even if they were suspended.
- Where capacity reductions overlap, the lowest applies.
- A reduction or an outage with neither direction gets 400 `no_direction`, straight after the whole list is checked for `no_such_period`. One that's already stored is still shown and limits nothing, but has to be dropped or mended when its terms or its list are sent again.
- Nothing is cleared automatically. The operator can clear a day from the start of the day before, and can still set terms for a missed day and clear it later. The ramp is measured from the revised flows, so hours that didn't run count as run until they're recorded as an outage.
- Days that have terms are cleared in order. A day without terms can be skipped only if every trader's revised flow ended the last cleared day at 0, and can't be given terms afterward.
- The operator replaces a cleared day's outages as a whole list. An outage has the form and limits of a reduction, the lowest applies, and its periods may be past or future.
- A well-formed list of outages is refused, in this order: with 404 if the day has no published schedule, 409 `too_late` unless it's the last cleared day or the calendar day before that, 400 `no_such_period`, 400 `no_direction`, and 409 `unreachable`.
- Outages are `unreachable` if accepted terms could no longer be reached, or if the following day is cleared and the link wouldn't end this one between 0 and the flow that the following day was cleared from, inclusive. Adding an outage is never unreachable.
- Revised flows are settled by the rules of clearing, with the same shares, netting and ties. Each trader asks for their published flow, from their revised flow in the period before, across midnight too. Nothing looks ahead to an outage, and the link comes back from one within the ramp limit.
- Only the link's revised flow is bounded by its published one. A trader's can be larger, if the ramp holds back their change, and a suspended trader's can grow again after an outage.
- A following day that's already cleared is revised too. A trader who is left with a flow into it, but had no schedule there, joins it with a share of 0 and a published schedule of zeros, for as long as they have that flow.
- A curtailment's size is the distance between the revised and allowed flows, whichever is larger. One for the ramp has the same explanation as a cut for the ramp.
- Every trader can read a day's terms and outages, including the others' names and shares.
- Only the operator adds traders. Leaving one out of a day's shares stops them from nominating for it, but not from reading its terms.
- The operator chooses a trader's first password, and so can act as them until they change it. The operator can't reset a password, and no trader's account is disabled or removed.
- A day's terms list at most 200 traders and 200 reductions. A flow or a limit is at most 100,000 MW, and a share at most 1,000,000. A trader's name is 1 to 40 lower-case letters, digits or hyphens.
- Every day's data is kept, in memory as well as on disk.
