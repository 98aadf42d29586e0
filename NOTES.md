# Notes
README.md explains the words that are used here.

## Rules that must always hold
1. The link's flow never exceeds its capacity, in either direction.
2. The link's flow never changes by more than the ramp limit, including the step from the previous day. The one exception is the revised flow's drop exactly to an outage's capacity. A published day's first step is measured from the revised flow when it was cleared.
3. Traders' whole megawatts add up exactly to the link's flow.
4. The link's flow follows from the traders' total flow and total request alone, however its room is divided among them.
5. A change that eases the breached ramp limit is never trimmed on account of that limit. At midnight, a trader's change is from the revised flow that they themselves ended the day with, which for a published schedule is as it stood at clearing.
6. Every cut has a true reason: the requests broke the limit that it names, and the link is run right up to that limit.
7. While the ramp limit holds back a return, no other kind of change gets any of that limit's room. A trader who is cut still gets at least their share of the room that the returns leave, rounded down. A suspended trader's share counts as 0.
8. What a suspended trader nominated, and what any trader nominated beyond their ceiling, makes no difference to anyone's schedule that day, or to the link's.
9. Rules 1 to 8 cover revised flows too, in whatever order days are cleared and outages replaced. The link's revised flow also lies between 0 and its published flow, and within every outage's capacity.
10. A trader who starts a day within their ceiling, both as published and as revised, stays within it in both directions, allowed and revised. Otherwise the rules above outrank the ceiling. An allowed flow is then beyond it only while the ramp limit holds back its return, and never moves further out. A revised flow is never further out than both the allowed flow and the revised one before it.
11. Neither a suspension nor a ceiling ever alters a nomination. One that's lifted before clearing leaves no trace in the schedules.
12. Only a trader can change their own nomination, and no other trader can read it or their schedule, published or revised. No published opening, request, flow or cut ever changes, even for an outage: a cleared day's outages and revised flows are all that can.
13. Terms that were accepted can always be reached when their day is cleared, whatever outages are recorded.
14. An operator who has been replaced can never read or change anything again. A start that adds an operator replaces every earlier one, and a start that adds nobody replaces nobody.

## Other rules that a user would notice
### Accounts
- A trader's name is 1 to 40 lower-case letters, digits or hyphens.
- The operator chooses a trader's first password, and so can act as them until they change it.

### Terms
- A day's terms list at most 200 traders and 200 reductions, and a day has at most 200 outages. A flow, a limit or a ceiling is at most 100,000 MW, and a share at most 1,000,000.
- Every trader can read a day's terms and outages, even if they aren't in its shares. That includes the others' names, shares and ceilings, and the list of who is suspended, as it was given.
- Once someone has nominated, the period length is fixed, and that trader can't be dropped from the shares, even if they're suspended. Their share can be 0.
- Terms are refused if the link can't ramp from its revised flow in time for them. Unless an outage has brought that down, the operator has to taper the capacity.
- Looking ahead stops at a day with no terms when new terms or outages are judged, as it does in clearing.
- A reduction with neither direction gets 400 `no_direction`, straight after the whole list is checked for `no_such_period`.
- Each name in `suspended` has to be in that day's shares and come only once, or the terms get 400 `bad_suspension`.
- A ceiling never makes terms or outages `unreachable`.

### Nominations
- Only a trader who is listed in a day's shares may nominate for it.
- Traders may nominate for any later day that has terms, until it's cleared or starts. Until then, a nomination can be replaced. To withdraw it, a trader sends zeros.
- The refusal `suspended` comes ahead of `cleared`, `closed` and `wrong_period_count`, and `over_ceiling` comes after every other.
- A suspended trader can still read their earlier nomination.
- Retrying a nomination from before a suspension or a ceiling, under its idempotency key, gets the first reply and changes nothing.

### Clearing
- A day without terms can be skipped only if every trader's revised flow ended the last cleared day at 0, and can't be given terms afterward.
- Everyone in a day's shares gets a schedule, even if they're suspended, and one who submits nothing asks for 0. One who isn't listed, but has a flow from the day before, asks for 0 with a share of 0. Anyone else has no schedule that day.
- The step across midnight is held to the new day's ramp limit.
- The ramp limit outranks a trader's wish to come down. One who asks for 0 can be left carrying flow until the link has ramped down.
- Capacity goes by the same shares as the ramp, and holding a flow gives no right to keep it. So 1 MW less capacity can move a trader a long way.
- If the net request breaks both the ramp limit and the capacity, the tighter one is the reason for every cut in that period, and the ramp wins a tie. A capacity cut can fall on a trader who is easing the ramp.
- Traders with a share of 0 divide equally whatever the others leave, up to the whole link.
- When traders take turns at odd megawatts, rises and falls share one count, so on a link that swings, equal traders can drift apart. Every odd megawatt under a ramp limit counts, tied for or not, including those among returns and among shares of 0. None counts under a capacity or an outage. Revised flows keep their own count.
- A cut's reason outranks the secrecy of the others' combined flow. With two traders, what one can work out from their own schedule is the other's flow.

### Outages
- Nothing looks ahead to an outage.
- Only the link's revised flow is bounded by its published one. A trader's can be larger, if the ramp holds back their change.
- A trader who is left with a flow into a cleared day, but had no schedule there, joins it with a share of 0 and a published schedule of zeros, for as long as they have that flow.
- A curtailment's size is the distance between the revised and allowed flows, whichever is larger. One for the ramp has the same explanation as a cut for the ramp.
