# Power Link Ramp Allowance

An HTTP service that shares an undersea power link's ramp limit among traders. The operator sets a day's capacity, ramp limits and shares. Traders nominate the flows that they want. The operator then clears the day, and each trader gets an allowed schedule with a reason for every cut. If the cable trips, the operator records the outage, and each trader sees what it leaves them.

## Run it
    stet build
    OPERATOR_NAME=operator OPERATOR_PASSWORD='a long password' tmp/main

It listens on 127.0.0.1:8080 and keeps its data in data/. Set HOST, PORT or DATA to change those. Allow it memory for every day that it has stored, and up to about 1.3 MB for each trader's idempotency keys. In another shell, with curl, jq and GNU date:

```sh
api=127.0.0.1:8080
day=$api/days/$(TZ=Europe/Stockholm date -d 'tomorrow 12:00' +%F)
log_in() { curl -s $api/login --json "{\"name\":\"$1\",\"password\":\"a long password\"}" | jq -r .token; }
as() { token=$1; shift; curl -s -H "Authorization: Bearer $token" "$@"; }

operator=$(log_in operator)
as $operator $api/traders --json '{"name": "ann", "password": "a long password"}'
as $operator $api/traders --json '{"name": "bo", "password": "a long password"}'
periods=$(as $operator -X PUT $day --json '{
  "period_minutes": 60,
  "capacity": {"forward": 600, "reverse": 600},
  "reductions": [{"first_period": 12, "last_period": 14, "forward": 0}],
  "ramp": {"up": 100, "down": 100},
  "shares": {"ann": 3, "bo": 1}
}' | jq .periods)

ann=$(log_in ann) bo=$(log_in bo)
as $ann -X PUT $day/nomination --json "$(jq -n "{flows: [range($periods) | 400]}")"
as $bo -X PUT $day/nomination --json "$(jq -n "{flows: [range($periods) | -150]}")"
as $operator -X POST $day/clear
as $ann $day/schedule | jq '.periods[0] | {requested, allowed, cut}'
```
Bo's 150 MW in reverse makes room for Ann, so she gets 250 MW at once, though the link only moves by 100:
```json
{
  "requested": 400,
  "allowed": 250,
  "cut": {
    "megawatts": 150,
    "reason": "ramp_up",
    "limit": 100,
    "explanation": "Together, the requests would have raised the flow faster than the ramp limit allows."
  }
}
```

## Routes
| Route | Who | What it does |
|-|-|-|
| `POST /login` | anyone | Takes `name` and `password`, and returns a bearer `token` |
| `POST /logout` | signed in | Ends the session |
| `POST /password` | signed in | Takes `password` and `new_password`, and returns a new `token` |
| `POST /traders` | operator | Adds a trader, from `name` and `password` |
| `PUT /days/:day` | operator | Sets or replaces the day's terms, including who is `suspended` and any `ceilings` |
| `GET /days/:day` | signed in | The terms, the number of periods, whether the day is cleared, and its `outages` |
| `PUT`, `GET /days/:day/nomination` | trader | Their own `flows`, one for each period |
| `POST /days/:day/clear` | operator | Works out and publishes the schedules, for good |
| `PUT /days/:day/outages` | operator | Replaces a cleared day's `outages`, and returns its link report |
| `GET /days/:day/schedule` | trader | Their own allowed flows and cuts, their revised flows and curtailments, whether they were `suspended`, and their `ceiling` if they had one |
| `GET /days/:day/schedules/:trader` | operator | The same, for any trader |
| `GET /days/:day/link` | operator | The link's published and revised flows, and what limited them |
| `GET /healthz` | anyone | Whether the server is up |

Flows are whole megawatts, positive forward and negative in reverse. `ramp.up` limits a rise in that signed flow from one period to the next, and `ramp.down` a fall. A day runs from midnight to midnight in Central European Time, in periods of 15, 30 or 60 minutes that are numbered from 1. Shares are relative weights. A refusal has an `error` code and a `message`, and a write can be retried safely with an `idempotency-key` header. A caller may use 1,000 keys in 24 hours. After that a new key gets 429, but a write without one still works.

## Suspending a trader
Send the day's terms again with a list such as `"suspended": ["bo"]`, and keep Bo in the shares. It's for that day alone, and can be changed until the day is cleared. Terms are replaced whole, so sending them without the list lifts the suspension.

While Bo is suspended, a new nomination gets 403 `suspended`. An earlier one is kept, and counts again if the suspension is lifted. Otherwise he's cleared as asking for 0 with a share of 0, and any flow that he has from the day before is ramped down to 0 as a return, ahead of other changes. So is the flow of a trader who is left out of the shares.

Data from before this feature opens with nobody suspended. Once the data has a suspension in it, an older build refuses to start on it.

## Setting a ceiling
To hold a trader to a figure, send the day's terms again with `ceilings`. Each has the form of `capacity`, and is for a trader in that day's shares. In the example above, do this before you clear the day:
```sh
as $operator -X PUT $day --json "$(as $operator $day |
  jq -c '.terms | .ceilings.bo = {"forward": 150, "reverse": 50}')"
```
It's for that day alone, and can be changed until the day is cleared. Terms are replaced whole, so sending them without it lifts it. A name that isn't in the shares gets 400 `bad_ceiling`.

A new nomination from Bo with a flow above 150 or below -50 then gets 400 `over_ceiling`. An earlier one is kept as he sent it, but counts only up to the ceiling, so his schedule shows the `ceiling` and a request of -50, with no cut. His share is the same, and what he doesn't use of it goes to the others.

**A ceiling doesn't override the ramp limit.** If Bo is beyond it at midnight, his return gets the ramp first, whatever his share: from 400, he's allowed 300, 200 and then 150. Only other traders' returns can slow that. An outage can leave his revised flow beyond the ceiling, or let it rise again as far as the allowed one. To bring him back before midnight, set the ceiling for the day before too, if that's still open.

Data from before this feature opens with no ceilings. Once the data has a ceiling in it, an older build refuses to start on it.

## Recording an outage
An outage has the form of a reduction, and the lowest applies. A direction that's left out isn't limited, so give both when the cable is down. An entry with neither is refused, here and in a day's terms. Each request replaces the day's whole list, and an empty list withdraws them all. You can do this for the last cleared day and the calendar day before it, for periods that are past or still to come.

**A trip.** To go on from the example above, with the cable down in periods 5 to 7:
```sh
as $operator -X PUT $day/outages --json '{"outages": [
  {"first_period": 5, "last_period": 7, "forward": 0, "reverse": 0}
]}' | jq -c '[.periods[3:10][].revised]'  # [250,0,0,0,100,200,200]
```

**One that lasts past midnight** is an outage on each day. Here it trips again in period 22, and is down until the end of the next day's period 3. Run the first day's to its last period, and repeat the outages that it already has:
```sh
as $operator -X PUT $day/outages --json '{"outages": [
  {"first_period": 5, "last_period": 7, "forward": 0, "reverse": 0},
  {"first_period": 22, "last_period": '$periods', "forward": 0, "reverse": 0}
]}'
```
If the next day is already cleared, record the rest there. Until you do, the link is taken to ramp back from midnight.
```sh
next=$api/days/$(TZ=Europe/Stockholm date -d '2 days 12:00' +%F)
as $operator -X PUT $next/outages --json '{"outages": [
  {"first_period": 1, "last_period": 3, "forward": 0, "reverse": 0}
]}'
```
If it isn't cleared, that gets 404. Put those periods in its terms' `reductions` instead, which the first day's outage has brought within reach.

**A day that's cleared late** is published from period 1, even if the link stood still until then. Clear it, and then record the hours that didn't run. For the first nine of a day in 60-minute periods, where `$late` is its address:
```sh
as $operator -X POST $late/clear
as $operator -X PUT $late/outages --json '{"outages": [
  {"first_period": 1, "last_period": 9, "forward": 0, "reverse": 0}
]}'
```
If several days were missed, record each one's before you clear the next.

**What changes.** The published schedules don't. Beside them, every period has a `revised` flow, and a trader's schedule has a `revised_opening`. These are settled as in clearing, with each trader asking for their `allowed` flow. The link drops to an outage's capacity at once, and comes back within the ramp limit. Opposing flows are still netted, so traders can keep flows that cancel while the link is at 0.

Where a trader's `revised` differs from `allowed`, the period has a `curtailment` in the form of a cut. Its reason is `forward_outage`, `reverse_outage`, `ramp_up` or `ramp_down`, and the link's period has it as `curtailed_by`. A following day that's already cleared is revised too, and a trader who is left with a flow into it gets a schedule there. A day that's cleared afterward opens from the revised flows.

| Refusal, in this order | Why |
|-|-|
| 404 | The day has no published schedule |
| 409 `too_late` | It isn't the last cleared day, or the calendar day before that |
| 400 `no_such_period` | An outage runs past the day's last period |
| 400 `no_direction` | An outage has neither `forward` nor `reverse`. Null counts as left out |
| 409 `unreachable` | Accepted terms could no longer be reached. Or the following day is cleared, and the link wouldn't end this one between 0 and the flow that the following day was cleared from. Adding an outage never gets this |

Data from before this feature opens with no outages. Once a list has been recorded, an older build refuses to start on it.

## Replacing the operator
`OPERATOR_PASSWORD` only sets a new name's first password. For a name that's been used it's ignored, so a restart never resets a password. If the operator's password is lost or stolen:
1. Stop the server, and start it on the same data with a name that no operator or trader has had:

       OPERATOR_NAME=second OPERATOR_PASSWORD='another long password' tmp/main

2. **Log in under the new name, to be sure that it was added.** If the name is taken or the password is too weak, the server still starts, but adds nobody and shuts out nobody.
3. Check the open days' terms, and the last two cleared days' outages. What a thief did stays done, and any trader that they added can still log in, so leave those out of the shares, or suspend them where they've nominated.

Every earlier operator is then shut out for good. Their tokens get 401 and their logins 403 `shut_out`, even after a start with an old name or with neither setting. Traders keep their passwords and tokens. If data from an older build has several operators, they all keep their access until you follow these steps.

## What the operator has to know
- **The ramp is measured from the revised flows, even on a day that's cleared late.** The service knows no more of what the link really carried than the outages that you record.
- **Check the end of a day's outages before you clear the next.** Once the next day is cleared from a curtailed flow, the outage can't be eased so far that the link would end beyond that flow.
- **Every day up to a planned outage needs its terms in advance.** Looking ahead stops at a day with no terms, so the link could otherwise be cleared too high to get down in time.
- **For a trader's lost or stolen account, suspend it on the open days that list it, and add the trader under a new name.** Put the new name in the shares, and leave the old one out of new days' terms. You can't reset a password, or disable or remove an account, so the old one can still read the terms and its own nominations and schedules.

## How a period is settled
Requests are netted. If the net flow fits, everyone gets what they asked for. If not, the link runs exactly at the tightest limit. Traders who ease that limit get all they asked for, which adds to the room. The others divide the room by share, and what one doesn't need goes to the rest.

Under a ramp limit, returns come first. A *return* is the part of a trader's change that brings them back toward their ceiling from beyond it, or toward 0 if they're suspended or aren't in the day's shares. If the returns don't all fit, they divide the room equally, and what one doesn't need goes to the rest. Otherwise what they leave goes by share to the remaining changes.

An odd megawatt goes to the largest remainder. Under a ramp limit, equals take turns: it goes to whoever has had the fewest that day, and then alphabetically. Under a capacity or an outage it goes alphabetically, so that steady flows stay steady.

Days that an older build cleared keep their published schedules, even where these rules would give another answer. Their revised flows only change when replacing outages revises them.

| A cut's `reason` | What was divided |
|-|-|
| `ramp_up`, `ramp_down` | The changes from each trader's allowed flow in the period before |
| `forward_capacity`, `reverse_capacity` | The flows themselves |
| `upcoming_forward_capacity`, `upcoming_reverse_capacity` | The same, because the link has to ramp in time for a lower capacity later that day, or on a following day whose terms are set |

## What's proved, and what's only tested
Below, to keep to a day's terms, or to reach them, is to stay within its capacities and ramp limits. **That doesn't include its ceilings.** A trader who starts a day beyond their ceiling can stay beyond it, even all day. See "Proved of ceilings" for what does hold.

**Proved of the scheduling** (src/day.stet, src/period.stet and src/sharing.stet), for any limits, requests and opening flows that it's given:
- The link stays within capacity and the ramp limits, including the step from the opening flow.
- Traders' whole megawatts add up exactly to the link's flow.
- A change that eases the breached ramp limit is never trimmed on account of that limit.
- Nobody is cut unless the net request breaks a limit, and the link then runs exactly at that limit. Looking ahead rules out a flow only if it would force the link to break a later limit.
- While the ramp limit holds back a return, no other kind of change gets any of that limit's room, and a return that's held back gets at least an equal part of it, rounded down.
- The link's flow follows from the traders' totals alone, however its room is divided.
- A trader who is cut keeps at least their share of the room that the returns leave, rounded down. A ramp cut leaves them between their previous flow and their request, and a capacity cut between 0 and their request.
- It finds a schedule whenever there's one within the limits, from any link flow of up to 100,000 MW.

**Proved of clearing** (src/clearing.stet, src/wishes.stet, src/look_ahead.stet and src/terms.stet), which carries those promises from the stored terms to the saved schedules:
- The scheduling gets exactly the capacities and ramp limits that the operator set.
- It gets everyone who is listed or still has a flow, in alphabetical order. Each has their own nomination, share and revised closing flow from the day before, or 0 where they have none. A suspended trader's request and share are 0. A nominated flow that's beyond a ceiling counts as the ceiling. A return is to the trader's own ceiling, or to 0 if they're suspended or not listed.
- What a suspended trader nominated, or whether they did, makes no difference to any published schedule that day. Their own published flow never grows or changes direction that day, so once it's 0 it stays there. Their revised flow can grow again after an outage.
- What a trader nominated beyond their ceiling makes no difference to any published schedule that day.
- A day ends with a flow from which the following days' terms can be kept, and looking ahead holds it no lower than that needs. It looks only as far as the first day with no terms.
- What's saved for the link and for each trader is what was worked out. So, whoever is suspended, the saved flows add up and keep to the terms, and an easing change isn't trimmed for the ramp, even at midnight.
- Accepted terms can always be reached when their day is cleared, in whatever order they were set and replaced. But if an earlier day had no terms yet, the ones that you want for that day may be refused.

**Proved of outages** (src/outages.stet and src/cleared_days.stet):
- Recording them revises that day, and the following day if it's cleared. Each trader asks for their published flow, with their share and ceiling, from their revised flow at midnight. The promises above about easing changes, returns, shares and running exactly at a breached limit hold for the revised flows too.
- On every cleared day, in whatever order days are cleared and outages replaced, the link's revised flow lies between 0 and its published flow and within every outage's capacity, and the traders' revised flows add up to it.
- It breaks the ramp limit only to drop exactly to an outage's capacity, across midnight too. Each trader's revised opening is their own revised closing flow of the day before.
- No outage alters terms, a nomination or anything that was published, or leaves accepted terms out of reach.

**Proved of ceilings** (src/ceilings.stet), on every cleared day and whatever outages are recorded:
- If a trader's opening is within their ceiling, so are all their allowed flows, in both directions. If their revised opening is too, so are all their revised flows.
- If they open beyond it, their allowed flow never moves further out, and stays beyond it only while the ramp limit holds back their return (src/clearing.stet).
- A revised flow that's beyond the ceiling is no further out than that period's allowed flow or the revised flow before it, whichever is further.

Reaching accepted terms, the link's step across midnight, the ceilings and the limits on revised flows rest on the facts about stored data in src/soundness.stet. They're proved to hold on a new server and after every route, but aren't checked when data is loaded.

**Also proved:**
- Terms, nominations, clearings and outages are accepted exactly when they meet the market's rules (src/market.stet, src/clearing.stet and src/outages.stet). Terms that are otherwise valid are refused only if no schedule could reach them. A refused nomination changes nothing.
- Setting a day's terms stores them as given, and changes no nomination, no schedule and no other day's terms. So suspending a trader or setting a ceiling, and then restoring the terms, leaves nothing behind for clearing to read.
- A trader's report says that they were suspended exactly when that day's terms do, and shows just the ceiling that those give them.
- Each period in a report shows what was saved. A trader's shows a cut exactly when their allowed and requested flows differ, with its size, and the name and megawatts of the limit that was breached. The same goes for a curtailment, when their revised and allowed flows differ (src/reports.stet).
- On every route, only the operator adds traders, sets terms, clears and records outages, and only its trader changes a nomination. Nothing about a cleared day changes but its outages and revised flows, and those only on the last cleared day and the day before (src/state/rules.stet).
- No route stores a new reduction or outage that has neither direction (src/state/rules.stet).
- A stored nomination or schedule, published or revised, can only be opened for its trader, for the operator, or by the store's own checks. Changing one makes no difference to what another trader can GET, including a refusal (src/privacy.stet). That covers reading a day's terms, their own nomination and their own schedule, but not timing, writes or clearing. A trader does learn something of the others' combined flow from their own schedule, even if they aren't cut.

**Where the proofs stop:** they trust sign-in and the store, and take the calendar's day lengths and times as given. They leave out the few lines of each handler that pass the request on and gather what to report, and the JSON. They don't rule out other panics, which would fail the request and save nothing.

**Checked on every write** (src/state/rules.stet), whichever code makes it: a saved day keeps to its capacities and ramp limits, including the step from the previous day, its traders' flows add up, and each trader opens with the revised flow that they closed with. Revised flows keep to the limits above, add up, and carry over at midnight. The rules on who changes what, and on giving a direction, are checked again too. Ceilings aren't checked again.

**Only tested:**
- That unused shares are passed on in proportion, and equally among returns, whose turn it is for an odd megawatt, and that the ramp wins a tie with capacity, against a slow model of a day. The market's model does the same for revised flows.
- That a suspended trader's nomination, or the part of one that's beyond a ceiling, makes no difference to the revised flows either.
- The handlers and their JSON, against a slow model of the market over six days, with terms set in any order, suspensions and ceilings set and lifted, outages replaced, and crashes in between.
- That adding an outage is never unreachable, that withdrawing one restores the reports, and the list of `traders` and the schedule of zeros for one who joins a day.
- The calendar, looking up a trader by name, each refusal's code and which comes first, and the wording of a cut's explanation.
- That only the operator can read the link's report, which shows the traders' combined request.
- That another trader's writes reveal no nomination, and that clearing shows a trader no more of the others' requests than their own allowed flows and cuts imply.
- That an operator who has been replaced is shut out of every route, whatever starts follow, and that nobody else is.
- Crashes, races, and the largest day (test/largest_day.stet).
- That data from before suspension and outages still opens, and takes an outage (test/before_suspension.stet), and that data from before ceilings shows the same schedules (test/before_ceilings.stet).
- That data from before returns keeps its schedules, even with entries that have no direction, and that a new operator shuts out both of its old ones (test/before_returns.stet).
- That a trader's repeated writes don't pile up in the store, and that ten traders' can't shut out another (test/flood.stet).
