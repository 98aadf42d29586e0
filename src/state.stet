// The stored data. Rows are kept in memory, and each change is synced to a log on disk before its
// response is sent.
part state/queries, state/rules

import server/private_rows { Private }
import server/saved_state { Tx }
import server/store
import ./calendar { Day }
import ./period { Capacity, Flow, Limit, is_up_to }
import ./soundness
import ./terms { Reductions, Terms, outage_capacity }
import ./totals { is_alphabetical }

pub const operator_role = 1

const name_characters = ascii_set("abcdefghijklmnopqrstuvwxyz0123456789-")

pub type TraderName = Text
  where 1 <= it.size <= 40 and it.skip(0, name_characters) == it.size,
    "must be 1 to 40 lower-case letters, digits or hyphens"

// A trader's name never changes, so the other tables use it in their keys.
pub data Trader { name: TraderName }
pub data TraderIndexes { name: store.Index<Text> }

pub TraderIndexes is store.Indexes<Text, Trader> {
  fn add_keys(edit self, _member_id: Text, trader: Trader) { @name.add_unique(trader.name) }
}

// The flow that a trader asks for in each period of a day.
pub data Nomination { flows: List<Flow> }

// What a trader was allowed on a day. `opening` is their revised flow at the end of the day before,
// as it stood at clearing.
pub data Schedule { opening: Flow, requested: List<Flow>, allowed: List<Flow> }
  where not allowed.is_empty() and allowed.size == requested.size

// `requested` is the traders' net request. See day.Period and period.Outcome for the rest.
pub data LinkPeriod { requested: Int, flow: Flow, usable: Capacity, breached: Limit? }
pub data LinkSchedule { cleared_at: Moment, periods: List<LinkPeriod> } where not periods.is_empty()

// What the outages leave a trader with. `opening` is their revised flow at the end of the day
// before.
pub data Revision { opening: Flow, flows: List<Flow> } where not flows.is_empty()

pub fn Revision.closing(self) -> Flow { @flows[@flows.size - 1] }

// A capacity that's `breached` here is an outage's.
pub data RevisedPeriod { flow: Flow, breached: Limit? }

pub data LinkRevision { outages: Reductions, periods: List<RevisedPeriod> }
  where not periods.is_empty()

pub type State {
  // By member id. The operator is a member too, but isn't in this table.
  pub traders: store.Table<Text, Trader, store.InMemory, TraderIndexes> = store.Table(),
  pub terms: store.Table<Day, Terms> = store.Table(),
  pub link: store.Table<Day, LinkSchedule> = store.Table(),  // A day is here once it's cleared.

  // These are by day and trader's name, who is also the row's owner.
  pub nominations: store.Table<(Day, Text), Private<Nomination>> = store.Table(),
  pub schedules: store.Table<(Day, Text), Private<Schedule>> = store.Table(),

  // A day is in these once outages have been recorded for it or for the day before. Until then, its
  // revised flows are the published ones. A trader who only joins a day by being left with a flow
  // has a revision, but no row in `schedules`.
  pub link_revisions: store.Table<Day, LinkRevision> = store.Table(),
  pub revisions: store.Table<(Day, Text), Private<Revision>> = store.Table(),
}

pub State is store.Tables

pub const database = saved_state.Database<State>.new()
