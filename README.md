# Power Link Ramp Allowance

The grids at either end of an undersea power link can take only so much change in its flow from one period to the next. This HTTP service shares that *ramp limit* among the traders who use the link. A day goes like this:

1. The operator sets the day's *terms*, which give the link's capacity, its ramp limits and each trader's share.
2. Each trader *nominates* the flow that they want in each period.
3. The operator *clears* the day, which publishes the flows that each trader is *allowed*. Where one differs from the request, the schedule shows a *cut* and its reason. A published schedule never changes.
4. If the cable trips, the operator records an *outage*. What that leaves a trader is their *revised* flow, which is shown beside the allowed one. With no outages, the two are the same.

## Run a day
Build the server and start it. It listens on 127.0.0.1:8080, and keeps its data in data/.

    stet build
    OPERATOR_NAME=operator OPERATOR_PASSWORD='a long password' tmp/main

Run the examples in order, in a second shell that has curl, jq and GNU date. The first adds two traders, and takes tomorrow from its terms to its schedules.

```sh
api=127.0.0.1:8080
day=$api/days/$(TZ=Europe/Stockholm date -d 'tomorrow 12:00' +%F)
log_in() { curl -s $api/login --json "{\"name\":\"$1\",\"password\":\"a long password\"}" | jq -r .token; }
as() { token=$1; shift; curl -s -H "Authorization: Bearer $token" "$@"; }

operator=$(log_in operator)
as $operator $api/traders --json '{"name": "ann", "password": "a long password"}' | jq -c .
as $operator $api/traders --json '{"name": "bo", "password": "a long password"}' | jq -c .
periods=$(as $operator -X PUT $day --json '{
  "period_minutes": 60,
  "capacity": {"forward": 600, "reverse": 600},
  "ramp": {"up": 100, "down": 100},
  "shares": {"ann": 3, "bo": 1}
}' | jq .periods)

ann=$(log_in ann) bo=$(log_in bo)
as $ann -X PUT $day/nomination --json "$(jq -n "{flows: [range($periods) | 400]}")" > /dev/null
as $bo -X PUT $day/nomination --json "$(jq -n "{flows: [range($periods) | -150]}")" > /dev/null
as $operator -X POST $day/clear > /dev/null
as $ann $day/schedule | jq '.periods[0] | {requested, allowed, cut}'
```
Bo's 150 MW in reverse makes room for Ann, so she gets 250 MW at once, though the link only moves by 100:
```text
{"name":"ann"}
{"name":"bo"}
{
  "requested": 400,
  "allowed": 250,
  "cut": {
    "megawatts": 150,
    "reason": "ramp_up",
    "limit": 100,
    "explanation": "Together, the requests would have raised the flow faster than the ramp limit allows."
  }
}
```

Flows are whole megawatts, positive forward and negative in reverse. `ramp.up` limits a rise in that signed flow, and `ramp.down` a fall. Shares are relative weights. A day runs from midnight to midnight in Central European Time, in periods of 15, 30 or 60 minutes that are numbered from 1. A trader's *opening* is the revised flow that they ended the day before with, as it stood at clearing.

Terms may also list `reductions`, each of which lowers the `forward` or `reverse` capacity, or both, from a `first_period` to a `last_period`. Where they overlap, the lowest applies. Terms can be replaced until the day is cleared. They're replaced whole, so the later of two edits undoes the earlier.

Nothing is cleared automatically. You can clear a day from the start of the day before, and days that have terms are cleared in order.

## Routes
| Route | Who | What it does |
|-|-|-|
| `POST /login` | anyone | Takes `name` and `password`, and returns a bearer `token` |
| `POST /logout` | signed in | Ends that session |
| `POST /password` | signed in | Takes `password` and `new_password`, ends the caller's sessions, and returns a new `token` |
| `POST /traders` | operator | Adds a trader, from `name` and `password` |
| `PUT /days/:day` | operator | Sets or replaces the day's terms |
| `GET /days/:day` | signed in | Shows the terms, the number of periods, whether the day is cleared, and its outages |
| `PUT`, `GET /days/:day/nomination` | trader | Sets or shows their own `flows`, one for each period |
| `POST /days/:day/clear` | operator | Clears the day, and returns the link's report |
| `PUT /days/:day/outages` | operator | Replaces a cleared day's `outages`, and returns the link's report |
| `GET /days/:day/schedule` | trader | Shows their own schedule |
| `GET /days/:day/schedules/:trader` | operator | Shows any trader's schedule |
| `GET /days/:day/link` | operator | Reports the link's published and revised flows, and what limited them |
| `GET /healthz` | anyone | Says whether the server is up |

A refusal has an `error` code and a `message`. A body of over 64 KiB gets 413 `too_large`, so send the largest terms without indentation. A write can be retried safely with an `idempotency-key` header. After a caller has used 1,000 keys in 24 hours, a new key gets 429, but a write without one still works.

## How the link is shared
In each period, the requests are netted. If the net flow fits, everyone gets what they asked for. If not, the link runs exactly at the tightest limit. Traders who ease that limit get all that they asked for, which adds to its room. The others divide the room by share, and what one doesn't need goes to the rest.

| A cut's `reason` | What was divided |
|-|-|
| `ramp_up`, `ramp_down` | The changes from each trader's allowed flow in the period before |
| `forward_capacity`, `reverse_capacity` | The flows themselves |
| `upcoming_forward_capacity`, `upcoming_reverse_capacity` | The flows, because the link has to ramp in time for a lower capacity later that day or on a following one |

If the room doesn't divide into whole megawatts, an odd one goes to the largest remainder. Under a ramp limit, equals take turns: it goes to whoever has had the fewest that day, and then alphabetically. Under a capacity or an outage it goes alphabetically, so that steady flows stay steady.

## Record an outage
An outage has the form of a reduction, and the lowest applies. A direction that's left out isn't limited, so give both when the cable is down. Its periods may be past or still to come. Here the cable is down in periods 5 to 7, and the example prints the link's revised flows in periods 4 to 10:
```sh
as $operator -X PUT $day/outages --json '{"outages": [
  {"first_period": 5, "last_period": 7, "forward": 0, "reverse": 0}
]}' | jq -c '[.periods[3:10][].revised]'
```
```text
[250,0,0,0,100,200,250]
```
The link drops to an outage's capacity at once, and comes back within the ramp limit. Revised flows are shared as in clearing, with each trader asking for their allowed flow, so traders can keep flows that cancel while the link is at 0. A following day that's already cleared is revised too, from each trader's revised flow at midnight, which their schedule shows as `revised_opening`.

Where a trader's revised flow differs from the allowed one, the period shows a `curtailment`, in the form of a cut. Its reason is `forward_outage`, `reverse_outage`, `ramp_up` or `ramp_down`, which the link's report has as `curtailed_by`.

Each request replaces the day's whole list, and an empty list withdraws them all.

| Refusal, in this order | Why |
|-|-|
| 404 | The day has no published schedule. |
| 409 `too_late` | It isn't the last cleared day, or the calendar day before that. |
| 400 `no_such_period` | An outage runs past the day's last period. |
| 400 `no_direction` | An outage has neither `forward` nor `reverse`. Null counts as left out. |
| 409 `unreachable` | The link could no longer ramp in time for terms that were accepted. Or the following day is cleared, and the link wouldn't end this one between 0 and the flow that the following day was cleared from, inclusive. Adding an outage never gets this. |

**If an outage lasts past midnight,** run it to the day's last period. If the next day is already cleared, record the rest as an outage there. If it isn't, put the rest in that day's `reductions`. Here the cable trips again in period 22, and is down until the end of the next day's period 3:
```sh
as $operator -X PUT $day/outages --json '{"outages": [
  {"first_period": 5, "last_period": 7, "forward": 0, "reverse": 0},
  {"first_period": 22, "last_period": '$periods', "forward": 0, "reverse": 0}
]}' | jq -c '[.periods[20:23][].revised]'

next=$api/days/$(TZ=Europe/Stockholm date -d '2 days 12:00' +%F)
as $operator $day |
  jq '.terms | .reductions = [{first_period: 1, last_period: 3, forward: 0, reverse: 0}]' |
  as $operator -X PUT $next --json @- | jq -c .terms.reductions
```
```text
[250,0,0]
[{"first_period":1,"last_period":3,"forward":0,"reverse":0}]
```

**If an outage runs to midnight by mistake,** correct it before you clear the next day. After that, the link can't end the day beyond the flow that the next was cleared from. Say that you entered periods 5 to 24 for 5 to 7, with a capacity of 0. Sending 5 to 7 alone then gets 409 `unreachable`, so send it with a second outage, to 0 in period 24 alone. The link is then back in use in periods 8 to 23, and the next day is unchanged.

**If you miss a day,** you can still set its terms and clear it. It's published from period 1 even if the link stood still, since the service knows no more of the real flow than the outages that you record. So record the hours that didn't run as an outage, before you clear the next day.

## Restrict a trader
A day's terms can give a trader a *ceiling*, which is a capacity of their own, or *suspend* them from trading. Either is for that day alone, and the trader has to stay in its shares. You can set one after they've nominated, and sending the terms without it lifts it. This gives Bo a ceiling on the next day, and then suspends him too:
```sh
edit_terms() { as $operator $next | jq ".terms | $1" | as $operator -X PUT $next --json @- > /dev/null; }
flows=$(as $bo $next | jq '{flows: [range(.periods) | -150]}')

edit_terms '.ceilings.bo = {forward: 150, reverse: 50}'
as $bo -X PUT $next/nomination --json "$flows" | jq -r .error
edit_terms '.suspended = ["bo"]'
as $bo -X PUT $next/nomination --json "$flows" | jq -r .error
```
```text
over_ceiling
suspended
```
- **Under a ceiling,** a new nomination with any flow beyond it gets 400 `over_ceiling`. An earlier one is kept, but counts only up to the ceiling, with no cut for the difference. The trader keeps their share. A ceiling for a name that isn't in the shares gets 400 `bad_ceiling`.
- **Under a suspension,** a new nomination gets 403 `suspended`. An earlier one is kept, but the trader is cleared as asking for 0 with a share of 0.

The reports show the request that counted. A trader's schedule also says whether they were `suspended`, and shows any `ceiling` that they had.

**Neither overrides the ramp limit,** and the day before doesn't look ahead to them. So a trader can start the day beyond their ceiling, or with a flow though they're suspended or left out of the shares. The part of their change that brings them back toward the ceiling, or in those last two cases toward 0, is a *return*.

Returns get the ramp first, whatever the shares. From 400 MW, with a ceiling of 150 and a ramp of 100, Bo is allowed 300, 200 and then 150. If the returns don't all fit, they divide the room equally, and what one doesn't need goes to the rest. Otherwise what they leave goes by share to the remaining changes. To bring a trader back before midnight, restrict them on the day before too.

An outage on the day before can leave a trader's revised flow beyond their ceiling. After one on the day itself, a restricted trader's revised flow can rise again, as far as the allowed one.

## Operate the server
- **Start the service on a link that's at rest,** since it takes the flow before its first day to be 0.
- **Set the terms in advance for every day up to a planned reduction.** Looking ahead stops at a day with no terms, so the link could otherwise be cleared too high to get down in time.
- **Check the date before you set terms, since days can't be listed or removed.** A stray day has to be cleared before any later one, and the refusal, 409 `out_of_order`, doesn't say which day it is.
- **Allow memory for every stored day,** and up to about 1.3 MB for each trader's idempotency keys.

| Setting | What it does |
|-|-|
| `HOST`, `PORT`, `DATA` | These change the address that it listens on, and the folder for its data. |
| `DATA_THERE=1` | Set this after the first start, so that the server refuses to start if its data is missing. Otherwise it starts afresh, with the link at 0. |
| `STET_BEHIND_PROXY` | Behind a proxy, set this to `https` or `http`, whichever clients use. Otherwise all clients count as one address, and a stranger's wrong passwords can keep the operator from logging in. |
| `OPERATOR_NAME`, `OPERATOR_PASSWORD` | These add an operator if the name is new, and are ignored otherwise. So a restart never resets a password. |

**If a trader's password is lost or stolen,** suspend them on the open days that list them, and add them under a new name. Put the new name in the shares, and leave the old one out of new days' terms. You can't reset a password, or disable or remove an account, so the old one can still read the terms and its own nominations and schedules.

**If the operator's password is lost or stolen,** replace the operator:
1. Stop the server, and start it on the same data with a name that no operator or trader has had:

       OPERATOR_NAME=second OPERATOR_PASSWORD='another long password' tmp/main

2. Log in under the new name, to be sure that it was added. If the name is taken or the password is too weak, the server still starts, but adds nobody and shuts out nobody.
3. Check the open days' terms, and the last two cleared days' outages. What a thief did stays done, and any trader that they added can still log in, so leave those out of the shares, or suspend them where they've nominated.

Every earlier operator is then shut out for good. Their tokens get 401, and their logins 403 `shut_out`. Traders keep their passwords and tokens.

### Data from older builds
- Data from before suspensions, outages or ceilings opens with none. Once you've stored a suspension, a list of outages or a ceiling, a build from before that feature refuses to start on the data.
- Days that an older build cleared keep their published schedules, even where today's rules would give others. Their revised flows change only when replacing outages revises them.
- A stored reduction or outage with neither direction is still shown, and limits nothing. Drop it or mend it when you send those terms or that list again.
- If the data has several operators, they all keep their access until you replace the operator.

## What's proved, and what's only tested
A proof is checked by the compiler for every possible input, while a test tries only some. It's proved that a published schedule keeps the link within its capacity and ramp limits, across midnight too, and that the traders' megawatts add up exactly to the link's. It's also proved that nobody is cut unless a limit was breached, and that a trader who eases the ramp is never cut for it. Exactly how unused shares and odd megawatts are passed on is only tested, and so are logging in and surviving a crash.

### Proved
**Each period** (src/period.stet, src/sharing.stet and src/day.stet):
- When anyone is cut, the link runs exactly at the breached limit. Its flow follows from the traders' totals alone, however its room is divided.
- While the ramp limit holds back a return, no other kind of change gets any of its room, and that return gets at least an equal part, rounded down.
- A trader who is cut keeps at least their share of the room that the returns leave, rounded down. A ramp cut leaves them between their previous flow and their request, and a capacity cut between 0 and their request.

**Clearing** (src/clearing.stet, src/wishes.stet and src/look_ahead.stet):
- It uses the terms that the operator set, and each trader's own nomination, share and opening, as any suspension or ceiling leaves them. What it saves is what it worked out.
- It finds a schedule whenever there's one within the limits, and looking ahead holds the link no lower than later capacities need. The capacities and ramp limits of accepted terms can always be kept when their day is cleared, though terms for an earlier day that had none may be refused.
- What a suspended trader nominated, or any trader beyond their ceiling, makes no difference to that day's published schedules. A suspended trader's allowed flow never grows or changes direction.

**Outages** (src/outages.stet and src/cleared_days.stet), in whatever order days are cleared and outages replaced:
- They revise that day, and the next if it's cleared. What's proved of each period holds for revised flows too, and they add up, spare an easing change and carry over at midnight.
- The link's revised flow lies between 0 and its published flow, and within every outage's capacity. It breaks the ramp limit only to drop exactly to an outage's capacity.
- No outage alters terms, a nomination or anything that was published, or leaves accepted terms out of reach.

**Ceilings** (src/ceilings.stet and src/clearing.stet):
- If a trader's opening is within their ceiling, so are all their allowed flows. If their revised opening is too, so are all their revised flows.
- A trader who opens beyond it can stay beyond it, even all day, but only while the ramp limit holds back their return, and their allowed flow never moves further out. A revised flow that's beyond it is never further out than both the allowed flow and the revised one before it.

**Requests and reports** (src/market.stet, src/reports.stet, src/state/rules.stet and src/privacy.stet):
- Terms, nominations, clearings and outages are accepted exactly when they meet the market's rules, and a refused nomination changes nothing. Setting terms changes nothing else, so a lifted suspension or ceiling leaves no trace. No route stores a new reduction or outage that has neither direction.
- A report shows the saved flows, and the day's suspension and ceiling. It shows a cut or a curtailment exactly where the flows differ, with its size and the limit that was breached.
- Only the operator adds traders, sets terms, clears and records outages, and only its trader changes a nomination. Nothing about a cleared day changes but its outages and revised flows, and those only on the last cleared day and the day before.
- A stored nomination or schedule is opened only for its trader, the operator or the store's own checks. Changing one makes no difference to what another trader can GET. That doesn't cover timing, writes or clearing, and a trader's own schedule does tell them something of the others' combined flow.

### Where the proofs stop
The proofs trust sign-in and the store, and take the calendar's day lengths and times as given. They leave out the JSON, and the few lines of each handler that pass the request on and gather what to report. They don't rule out a panic, which would fail the request and save nothing.

Keeping accepted terms, the link's step across midnight, the ceilings and the limits on revised flows rest on the facts about stored data in src/soundness.stet. Those are proved of a new server and after every route, but aren't checked when data is loaded.

As a second defense, the store checks every write before saving it (src/state/rules.stet). It checks who changes what, that new reductions and outages have a direction, and that published and revised flows keep to the link's limits, add up and carry over at midnight. It doesn't check ceilings.

### Only tested
- **Slow models** (src/day_model.tests and src/market_model.tests) check that unused shares are passed on in proportion, and equally among returns, whose turn it is for an odd megawatt, and that the ramp wins a tie with capacity. They also check that nominations which are suspended or beyond a ceiling are ignored in revised flows as they are in published ones, and that adding an outage is never unreachable. They cover the handlers and their JSON too, over six random days.
- **Scenes on a simulated server** (src/scenes/) check logging in, replacing the operator, crashes, races, the calendar, finding a trader by name, each refusal's code and order, and the wording of explanations. They check that withdrawing an outage restores the reports, and what's shown for a trader whom an outage leaves with a flow. They also check that only the operator reads the link's report, and that writes and clearing tell a trader no more about the others than their own schedule implies.
- **Scripts on the built server** (test/) run the largest day, open data from three older builds, and check that ten traders' writes can't shut out another.
