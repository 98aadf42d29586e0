# Notes

## Open questions about the spec
- **What if capacity and the ramp limit can't both be met?** If the link ends a day at 600 MW, and the next day starts with a capacity of 0 and a ramp of 100, no schedule keeps both promises. The service refuses such terms, and the operator has to taper the capacity. It has no emergency override.
- **May a trader be held at more flow than they asked for?** The ramp limit applies on the way down too, so a trader who asks for 0, or submits nothing, can be left carrying flow until the link has ramped down. We took the limit to outrank their wish.
- **How is capacity shared?** The spec only describes sharing the ramp. We share capacity in the same way and by the same shares, so holding a flow earlier in the day gives no right to keep it.
- **What was the flow before the first day?** We take it to be 0, so the service has to start on a link that's at rest.
- **When do submissions close?** The spec has no gate time. They close when the operator clears the day, or when the day starts if that's sooner.
- **May a trader work out the others' flows from their own cut?** A cut names the limit that the link ran at, so it gives away the others' combined flow, or its change. With two traders, that's the other one's. We took the reason for every cut to outrank that secret.

## Rules that must always hold
1. The link's flow never exceeds its capacity, in either direction.
2. The link's flow never changes by more than the ramp limit, including the step from the previous day.
3. Traders' whole megawatts add up exactly to the link's flow.
4. A change that eases the breached ramp limit is never trimmed on account of that limit. At midnight, a trader's change is from the flow that they themselves ended the day with.
5. Every cut has a true reason: the requests broke the limit that it names, and the link is run right up to that limit.
6. A trader who is cut still gets at least their share of the room.
7. Only a trader can change their own request, no other trader can read it or their schedule, and a published schedule never changes.
8. Terms that were accepted can always be reached when their day is cleared.

## Other rules that a user would notice
- If the net request breaks both the ramp limit and the capacity, the tighter one is the reason for every cut in that period, and the ramp wins a tie. A capacity cut can fall on a trader who is easing the ramp.
- An odd megawatt goes to the largest remainder, and among equals to the first name in alphabetical order.
- Traders with a share of 0 divide equally whatever the others leave.
- Only a trader who is listed in a day's shares may nominate for it. One who submits nothing asks for 0. One who isn't listed, but has a flow from the day before, asks for 0 with a share of 0. Anyone else has no schedule that day.
- The step across midnight is held to the new day's ramp limit.
- A nomination can be replaced until submissions close. To withdraw it, a trader sends zeros.
- Terms can be replaced until the day is cleared. Once someone has nominated, the period length is fixed, and that trader can't be dropped from the shares, though their share can be 0.
- Where capacity reductions overlap, the lowest applies.
- Nothing is cleared automatically. The operator can clear a day from the start of the day before, and can still set terms for a missed day and clear it later.
- Days that have terms are cleared in order. A day without terms can be skipped only if every trader ended the last cleared day at 0, and can't be given terms afterward.
- Every trader can read a day's terms, including the others' names and shares.
- Only the operator adds traders, and chooses their first password. Accounts aren't removed. To bar a trader, leave them out of the shares.
- A day's terms list at most 200 traders and 200 reductions. A flow or a limit is at most 100,000 MW, and a share at most 1,000,000. A trader's name is 1 to 40 lower-case letters, digits or hyphens.
- Every day's data is kept, in memory as well as on disk.
