// Who may see what. Private rows are only opened through these functions.
import error
import server/http { SignedIn, Staff }
import server/private_rows { Private, Reader }
import server/saved_state { Tx }
import ./state { State }

// The trader who is asking. The field is private, so that handlers can't read a row themselves.
pub check Viewer { reader: Reader }

pub fn viewer_for(state: State, caller: SignedIn<Text>) -> Viewer {
  claim if succeeds {
    state.traders.row(caller.id) is some(trader) and result.reader.owner == trader.name
  }

  trader_with_id(state, caller.id)
}

// The same inside a change, where the store's rules judge by `tx.user_id`.
pub fn writer_for(state: State, tx: Tx) -> Viewer {
  claim if succeeds {
    state.traders.row(tx.user_id) is some(trader) and result.reader.owner == trader.name
  }

  trader_with_id(state, tx.user_id)
}

fn trader_with_id(state: State, member_id: Str) -> Viewer {
  trader = state.traders.get(member_id)
    else fail error.forbidden("Only a trader can do that.", code: "not_a_trader")
  Viewer { reader: private_rows.read_as(trader.name) }
}

pub fn Viewer.name(self) -> Str { @reader.owner }

// Returns none if the row is another trader's.
pub fn Viewer.read<T: Copy + Owned>(self, stored: Private<T>) -> T? {
  claim if result is not none { stored.owner == @reader.owner }

  stored.read(@reader)
}

// What a row holds, if it exists. Only claims can call this.
pub spec fn contents<T: Copy + Owned>(row: Private<T>?) -> T? {
  stored = try row
  stored.read(private_rows.read_as(stored.owner))
}

// The operator may read every trader's rows.
pub fn read_as_operator<T: Copy + Owned>(_operator: Staff<Text>, stored: Private<T>) -> T {
  stored.read(private_rows.read_as(stored.owner)) else panic("an owner can read their row")
}
