// The stored data, and the rules that it follows. Rows are kept in memory, and each change is
// synced to a log on disk before its response is sent.
import server/private_rows { Private }
import server/saved_state { Tx }
import server/store
import ./calendar { Day }
import ./period { Flow }
import ./terms { Terms }

pub const operator_role = 1

const name_characters = ascii_set("abcdefghijklmnopqrstuvwxyz0123456789-")

pub type TraderName = Text
  where 1 <= it.size <= 40 and it.skip(0, name_characters) == it.size,
    "must be 1 to 40 lower-case letters, digits or hyphens"

// A trader's name never changes, so the other tables use it in their keys.
pub data Trader { name: TraderName }
pub data TraderIndexes { name: store.Index<Text> }

pub TraderIndexes is store.Indexes<Text, Trader> {
  fn add_keys(edit self, _member_id: Text, trader: Trader) { @name.add_unique(trader.name) }
}

// The flow that a trader asks for in each period of a day.
pub data Nomination { flows: List<Flow> }

pub type State {
  // By member id. The operator is a member too, but isn't in this table.
  pub traders: store.Table<Text, Trader, store.InMemory, TraderIndexes> = store.Table(),
  pub terms: store.Table<Day, Terms> = store.Table(),

  // By day and trader's name, who is also the row's owner.
  pub nominations: store.Table<(Day, Text), Private<Nomination>> = store.Table(),
}

pub State is store.Tables

pub const database = saved_state.Database<State>.new()

pub State is saved_state.Stored {
  keeps_members = true

  // This runs after every change, whichever route made it. If a rule is broken, nothing is saved.
  fn rules(before: State, after: State, edit tx: Tx) {
    // A new table won't compile until it's listed here.
    State { traders, terms, nominations } = after
    is_operator = tx.role >= operator_role

    only_added = traders.all_changes(before.traders, (_, was, _) => is_operator and was is none)
    tx.guard_rule("only the operator adds a trader, and none is renamed or removed", only_added)

    operator_sets_terms = terms.all_changes(before.terms, (_, _, _) => is_operator)
    tx.guard_rule("only the operator sets terms", operator_sets_terms)

    own_nominations = nominations.all_changes(before.nominations, ((_, name), _, row) => {
      traders.get(tx.user_id)?.name == name and row?.owner == name
    })

    tx.guard_rule("only its trader changes a nomination, and none is removed", own_nominations)
  }
}
