// Logging in, and adding the operator and traders. Nobody signs up by themselves.
import json { Json }
import server/account
import server/http { Anyone, Created, NoLimit, Reply, Request, Response, SignedIn, Staff }
import server/members
import server/verbs { Verbs }
import ./state { database, operator_role, Trader, TraderName }

pub fn add_routes(edit router: http.Router<Text>) {
  router.write("POST /logout", log_out)

  // These hash a password, so they get a longer time limit.
  router.with(members.slow, group => {
    group.write("POST /login", log_in)
    group.write("POST /password", change_password)
    group.write("POST /traders", add_trader)
  })
}

// If OPERATOR_NAME is a name that has never been used, adds that operator, and shuts out every
// earlier one in the same change.
pub fn appoint_operator() {
  members.add_admin_from_env_with(
    "OPERATOR_NAME",
    "OPERATOR_PASSWORD",
    database,
    operator_role,
    (draft, added) => {
      for member in draft.tx.members.list().items {
        if member.role < operator_role or member.id == added.id { continue }

        // Whoever can start the server outranks any operator.
        members.disable(edit draft.tx, member.id, members.allowed_by_app(), database)
      }
    },
  )
}

// server/members limits the rate of logins itself.
fn log_in(_: Anyone<NoLimit>, request: Request) -> Response {
  members.log_in_by_name(request, database)
}

fn log_out(caller: SignedIn<Text>, request: Request) -> Response {
  members.log_out(request, caller, database)
}

data PasswordChange is Json { password: account.Password, new_password: account.Password }

fn change_password(caller: SignedIn<Text>, request: Request, change: PasswordChange) -> Response {
  members.new_password(
    request,
    caller,
    change.password,
    change.new_password,
    database,
    (_, member) => member.to_response(),
  )
}

data NewTrader is Json { name: TraderName, password: Text }
data TraderResponse is Json { name: Text }

fn add_trader(operator: Staff<Text>, request: Request, new: NewTrader) -> Response {
  password = members.hash_password(new.password, database)
  database.write(request, operator, (state, tx) => {
    member = members.add_account(edit tx, new.name, password, database)
    state.traders.insert(member.id, Trader { name: new.name })
    Created(TraderResponse { name: new.name }).respond()
  })
}
