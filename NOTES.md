# Notes

## Open questions about the spec
- **What if capacity and the ramp limit can't both be met?** If the link ends a day at 600 MW, and the next day starts with a capacity of 0 and a ramp of 100, no schedule keeps both promises. The service refuses such terms, and the operator has to taper the capacity. It has no emergency override. It also can't see past a day with no terms, so the operator has to set every day up to a planned outage, or the link may be cleared too high to get down in time.
- **May a trader be held at more flow than they asked for?** The ramp limit applies on the way down too, so a trader who asks for 0, or submits nothing, can be left carrying flow until the link has ramped down. We took the limit to outrank their wish.
- **How is capacity shared?** The spec only describes sharing the ramp. We share capacity in the same way and by the same shares, so holding a flow earlier in the day gives no right to keep it. So 1 MW of capacity can move a trader a long way. With equal shares and a ramp of 100, say Ann goes from 500 MW to 450 while Bo, at 0, asks for 900. A capacity of 600 gives them 450 and 150, but 599 gives them 300 and 299. The alternative is to let traders keep what they hold, and share only the rest.
- **What was the flow before the first day?** We take it to be 0, so the service has to start on a link that's at rest.
- **When do submissions close?** The spec has no gate time. They close when the operator clears the day, or when the day starts if that's sooner.
- **How far ahead may traders nominate, and can one be barred?** The spec says "the next day's" flows. We accept any later day that has terms. A trader who has nominated for a day, even zeros, can't be taken off it, and fixes its period length. With a share of 0 they can still nominate, and get whatever the others leave, up to the whole link. The alternative is to open only the next day, or to let the operator strike out a nomination.
- **May a day be cleared after it has started?** We allow it, so that a missed day doesn't hold up the ones after it. But its schedule then has flows for periods that have passed, and the ramp is measured from those, whatever the link really carried. The alternative is for the operator to give the real flow to start from.
- **Who looks after accounts?** The spec has none. The operator chooses a trader's first password, and so can act as them until they change it. Nobody can reset a forgotten password, disable a stolen account, or remove a former operator. The alternative is to give the operator routes for those, though a reset would let them act as any trader.
- **May a trader work out the others' flows from their own schedule?** A cut names the limit that the link ran at, so it gives away the others' combined flow, or its change. With two traders, that's the other one's. Not being cut says something too: a trader who jumps by 500 MW under a ramp of 100 knows that the others moved 400 to 600 the other way. We took the reason for every cut to outrank that secret.

## Rules that must always hold
1. The link's flow never exceeds its capacity, in either direction.
2. The link's flow never changes by more than the ramp limit, including the step from the previous day.
3. Traders' whole megawatts add up exactly to the link's flow.
4. A change that eases the breached ramp limit is never trimmed on account of that limit. At midnight, a trader's change is from the flow that they themselves ended the day with.
5. Every cut has a true reason: the requests broke the limit that it names, and the link is run right up to that limit.
6. A trader who is cut still gets at least their share of the room, rounded down.
7. Only a trader can change their own request, no other trader can read it or their schedule, and a published schedule never changes.
8. Terms that were accepted can always be reached when their day is cleared.

## Other rules that a user would notice
- If the net request breaks both the ramp limit and the capacity, the tighter one is the reason for every cut in that period, and the ramp wins a tie. A capacity cut can fall on a trader who is easing the ramp.
- An odd megawatt goes to the largest remainder, and among equals to the first name in alphabetical order.
- Traders with a share of 0 divide equally whatever the others leave.
- Only a trader who is listed in a day's shares may nominate for it. One who submits nothing asks for 0. One who isn't listed, but has a flow from the day before, asks for 0 with a share of 0. Anyone else has no schedule that day.
- The step across midnight is held to the new day's ramp limit.
- A nomination can be replaced until submissions close. To withdraw it, a trader sends zeros.
- Terms can be replaced until the day is cleared. Once someone has nominated, the period length is fixed, and that trader can't be dropped from the shares, though their share can be 0.
- Where capacity reductions overlap, the lowest applies.
- Nothing is cleared automatically. The operator can clear a day from the start of the day before, and can still set terms for a missed day and clear it later.
- Days that have terms are cleared in order. A day without terms can be skipped only if every trader ended the last cleared day at 0, and can't be given terms afterward.
- Every trader can read a day's terms, including the others' names and shares.
- Only the operator adds traders. Leaving one out of a day's shares stops them from nominating for it, but not from reading its terms.
- A day's terms list at most 200 traders and 200 reductions. A flow or a limit is at most 100,000 MW, and a share at most 1,000,000. A trader's name is 1 to 40 lower-case letters, digits or hyphens.
- Every day's data is kept, in memory as well as on disk.
