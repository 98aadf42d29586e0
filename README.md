# Power Link Ramp Allowance

An HTTP service that shares an undersea power link's ramp limit among traders. The operator sets a day's capacity, ramp limits and shares. Traders nominate the flows that they want. The operator then clears the day, and each trader gets an allowed schedule with a reason for every cut.

## Run it
    stet build
    OPERATOR_NAME=operator OPERATOR_PASSWORD='a long password' tmp/main

It listens on 127.0.0.1:8080 and keeps its data in data/. Set HOST, PORT or DATA to change those. Allow it memory for every day that it has stored, and up to about 1.3 MB for each trader's idempotency keys. In another shell, with curl, jq and GNU date:

```sh
api=127.0.0.1:8080
day=$api/days/$(TZ=Europe/Stockholm date -d 'tomorrow 12:00' +%F)
log_in() { curl -s $api/login --json "{\"name\":\"$1\",\"password\":\"a long password\"}" | jq -r .token; }
as() { token=$1; shift; curl -s -H "Authorization: Bearer $token" "$@"; }

operator=$(log_in operator)
as $operator $api/traders --json '{"name": "ann", "password": "a long password"}'
as $operator $api/traders --json '{"name": "bo", "password": "a long password"}'
periods=$(as $operator -X PUT $day --json '{
  "period_minutes": 60,
  "capacity": {"forward": 600, "reverse": 600},
  "reductions": [{"first_period": 12, "last_period": 14, "forward": 0}],
  "ramp": {"up": 100, "down": 100},
  "shares": {"ann": 3, "bo": 1}
}' | jq .periods)

ann=$(log_in ann) bo=$(log_in bo)
as $ann -X PUT $day/nomination --json "$(jq -n "{flows: [range($periods) | 400]}")"
as $bo -X PUT $day/nomination --json "$(jq -n "{flows: [range($periods) | -150]}")"
as $operator -X POST $day/clear
as $ann $day/schedule | jq '.periods[0] | {requested, allowed, cut}'
```
Bo's 150 MW in reverse makes room for Ann, so she gets 250 MW at once, though the link only moves by 100:
```json
{
  "requested": 400,
  "allowed": 250,
  "cut": {
    "megawatts": 150,
    "reason": "ramp_up",
    "limit": 100,
    "explanation": "Together, the requests would have raised the flow faster than the ramp limit allows."
  }
}
```

## Routes
| Route | Who | What it does |
|-|-|-|
| `POST /login` | anyone | Takes `name` and `password`, and returns a bearer `token` |
| `POST /logout` | signed in | Ends the session |
| `POST /password` | signed in | Takes `password` and `new_password`, and returns a new `token` |
| `POST /traders` | operator | Adds a trader, from `name` and `password` |
| `PUT /days/:day` | operator | Sets or replaces the day's terms, including who is `suspended` |
| `GET /days/:day` | signed in | The terms, the number of periods, and whether the day is cleared |
| `PUT`, `GET /days/:day/nomination` | trader | Their own `flows`, one for each period |
| `POST /days/:day/clear` | operator | Works out and publishes the schedules, for good |
| `GET /days/:day/schedule` | trader | Their own allowed flows and cuts, and whether they were `suspended` |
| `GET /days/:day/schedules/:trader` | operator | The same, for any trader |
| `GET /days/:day/link` | operator | The link's flow, and what limited it |
| `GET /healthz` | anyone | Whether the server is up |

Flows are whole megawatts, positive forward and negative in reverse. `ramp.up` limits a rise in that signed flow from one period to the next, and `ramp.down` a fall. A day runs from midnight to midnight in Central European Time, in periods of 15, 30 or 60 minutes that are numbered from 1. Shares are relative weights. A refusal has an `error` code and a `message`, and a write can be retried safely with an `idempotency-key` header. A caller may use 1,000 keys in 24 hours. After that a new key gets 429, but a write without one still works.

## Suspending a trader
Send the day's terms again with a list such as `"suspended": ["bo"]`, and keep Bo in the shares. It's for that day alone, and can be changed until the day is cleared. Terms are replaced whole, so sending them without the list lifts the suspension.

While Bo is suspended, a new nomination gets 403 `suspended`. An earlier one is kept, and counts again if the suspension is lifted. Otherwise he's cleared as asking for 0 with a share of 0, and any flow that he has from the day before is ramped down by the usual rules.

Data from before this feature opens with nobody suspended. Once the data has a suspension in it, an older build refuses to start on it.

## What the operator has to know
- **The ramp is measured from scheduled flows, even on a day that's cleared late.** The service doesn't know what the link really carried.
- **Every day up to a planned outage needs its terms in advance.** Looking ahead stops at a day with no terms, so the link could otherwise be cleared too high to get down in time.
- **For a lost or stolen account, suspend it on the open days that list it, and add the trader under a new name.** Put the new name in the shares, and leave the old one out of new days' terms. You can't reset a password, or disable or remove an account, so the old one can still read the terms and its own nominations and schedules.

## How a period is settled
Requests are netted. If the net flow fits, everyone gets what they asked for. If not, the link runs exactly at the tightest limit. Traders who ease that limit get all they asked for, which adds to the room. The others divide the room by share, and what one doesn't need goes to the rest.

| A cut's `reason` | What was divided |
|-|-|
| `ramp_up`, `ramp_down` | The changes from each trader's allowed flow in the period before |
| `forward_capacity`, `reverse_capacity` | The flows themselves |
| `upcoming_forward_capacity`, `upcoming_reverse_capacity` | The same, because the link has to ramp in time for a lower capacity later that day, or on a following day whose terms are set |

## What's proved, and what's only tested
**Proved of the scheduling** (src/day.stet, src/period.stet and src/sharing.stet), for any limits, requests and opening flows that it's given:
- The link stays within capacity and the ramp limits, including the step from the opening flow.
- Traders' whole megawatts add up exactly to the link's flow.
- A change that eases the breached ramp limit is never trimmed on account of that limit.
- Nobody is cut unless the net request breaks a limit, and the link then runs exactly at that limit. Looking ahead lowers the capacity only by flows from which no safe schedule could go on.
- A trader who is cut keeps at least their share of the room, rounded down. A ramp cut leaves them between their previous flow and their request, and a capacity cut between 0 and their request.
- From a link flow of up to 100,000 MW, it gives up only if no safe schedule exists.

**Proved of clearing** (src/clearing.stet, src/wishes.stet, src/look_ahead.stet and src/terms.stet), which carries those promises from the stored terms to the saved schedules:
- The scheduling gets exactly the capacities and ramp limits that the operator set.
- It gets everyone who is listed or still has a flow, in alphabetical order. Each has their own nomination, share and closing flow from the day before, or 0 where they have none. A suspended trader's request and share are 0.
- What a suspended trader nominated, or whether they did, makes no difference to anyone's schedule that day, or to the link's. Their own flow never grows or changes direction, so once it's 0 it stays there.
- A day may end with any flow from which the following days' terms can be kept, as far ahead as they're set without a gap, and with no other.
- What's saved for the link and for each trader is what was worked out. So, whoever is suspended, the saved flows add up and keep to the terms, and an easing change isn't trimmed for the ramp, even at midnight.
- Accepted terms can always be reached when their day is cleared, in whatever order they were set and replaced.

That last point, and the link's step across midnight, rest on the facts about stored data in src/soundness.stet. They're proved to hold on a new server and after every route, but aren't checked when data is loaded.

**Also proved:**
- Terms, nominations and clearings are accepted exactly when they meet the market's rules (src/market.stet and src/clearing.stet). Terms that are otherwise valid are refused only if no schedule could reach them.
- Setting a day's terms stores them as given, and changes no other day's terms, nomination or schedule. So suspending a trader and then restoring the terms leaves nothing behind for clearing to read.
- A trader's report says that they were suspended exactly when that day's terms do.
- Each period in a report shows what was saved. A trader's shows a cut exactly when their allowed and requested flows differ, with its size, and the name and megawatts of the limit that was breached (src/reports.stet).
- On every route, only the operator adds traders, sets terms and clears, only its trader changes a nomination, and nothing about a cleared day changes (src/state.stet).
- A stored nomination or schedule can only be opened for its trader, for the operator, or by the store's own checks. Changing one makes no difference to what another trader can GET, including a refusal (src/privacy.stet). That covers the three routes listed there, and not timing, writes or clearing. A trader does learn something of the others' combined flow from their own schedule, even if they aren't cut.

**Where the proofs stop:** they trust sign-in and the store, and take the calendar's day lengths and times as given. They leave out the few lines of each handler that pass the request on and pick the rows to report, and the JSON. They don't rule out other panics, which would fail the request and save nothing.

**Checked on every write** (src/state.stet), whichever code makes it: a saved day keeps to its terms and to the step from the previous day, its traders' flows add up, and each trader opens with the flow that they closed with. The rules on who changes what are checked again too.

**Only tested:**
- That unused shares are passed on in proportion, who gets an odd megawatt, and that the ramp wins a tie with capacity, against a slow model of a day.
- The handlers and their JSON, against a slow model of the market over six days, with terms set in any order, suspensions set and lifted, and crashes in between.
- The calendar, looking up a trader by name, each refusal's code and which comes first, and the wording of a cut's explanation.
- That another trader's writes reveal no nomination, and that clearing shows a trader no more of the others' requests than their own allowed flows and cuts imply.
- Crashes, races, and the largest day (test/run.stet).
- That data from before suspension still opens (test/old_data.stet).
- That a trader's repeated writes don't pile up in the store, and that ten traders' can't shut out another (test/flood.stet).
