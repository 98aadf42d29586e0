# Notes

## Open questions about the spec
- **What if capacity and the ramp limit can't both be met?** If the link ends a day at 600 MW, and the next day starts with a capacity of 0 and a ramp of 100, no schedule keeps both promises. The service refuses such terms, and the operator has to taper the capacity. It has no emergency override.
- **May a trader be held at more flow than they asked for?** The ramp limit applies on the way down too, so a trader who asks for 0, or submits nothing, can be left carrying flow until the link has ramped down. We took the limit to outrank their wish.
- **How is capacity shared?** The spec only describes sharing the ramp. We share capacity in the same way and by the same shares, so holding a flow earlier in the day gives no right to keep it.
- **What was the flow before the first day?** We take it to be 0, so the service has to start on a link that's at rest.
- **When do submissions close?** The spec has no gate time. They close when the operator clears the day, or when the day starts if that's sooner.

## Rules that must always hold
1. The link's flow never exceeds its capacity, in either direction.
2. The link's flow never changes by more than the ramp limit, including the step from the previous day.
3. Traders' whole megawatts add up exactly to the link's flow.
4. A change that eases the breached ramp limit is never trimmed on account of that limit.
5. Every cut has a true reason: the requests broke the limit that it names, and the link is run right up to that limit.
6. A trader who is cut still gets at least their share of the room.
7. Only a trader can change their own request, no other trader can read it or their schedule, and a published schedule never changes.
