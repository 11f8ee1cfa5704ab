// A change that plays later movements again rewrites much of the books, so two at once would spoil
// each other's work. They take turns, across all copies of the server. This only saves time: it's
// the serializable transactions that keep the books right.
import error
import sql
import type_parts
import server/db { Tx }
import server/http { Input, SignedIn }
import server/marks
import server/repeats
import server/row_ids
import server/slots
import server/verbs { Caller, Outcome }
import ./access { Officer, User }

// Another change has the turn. Only a route that's added by `change` may fail with this.
pub data Taken {}

const lock: Sql = "hashtextextended(current_schema() || ' turn', 0)"

// Keeps the turn until the transaction ends. It doesn't wait, since a serializable transaction
// wouldn't see what was saved meanwhile.
pub fn take_if_free(edit tx: Tx) {
  if tx.one<Bool>("select pg_try_advisory_xact_lock({lock})") != true { fail Taken {} }
}

fn wait_for_turn(edit tx: Tx) {
  _ = tx.one<Int>("select 1 from pg_advisory_xact_lock({lock})")
}

// This covers the wait for a turn too.
const time_limit = 2m

// Each copy's changes wait in the order that they came, and only the first holds a connection.
fn in_line(run: fn() -> http.Response fails error.Error) -> http.Response {
  slots.run_when_free("turn", () => 1, time_limit, () => {
    db.snapshot(tx => wait_for_turn(edit tx))
    run()
  }) else fail error.with_retry_after(error.new(503, code: "busy"), 5s)
}

type Router = http.Router<User>

// Like `router.change`, but if the turn is taken, the handler is rolled back and run again in line.
pub fn change<A: record of Input, O: row_ids.Searchable + Outcome of db.Recorded>(
  edit router: Router,
  route: Route<A>,
  handler: pure fn(Officer, edit Tx, ..A) -> O fails error.Error | Taken allowing marks.InTx,
) {
  from handler

  use = router.use_of_keys<O>(:optional)
  router.with(http.Options { time_limit }, group => {
    group.writes(route.planned, call => answer<A, O>(call, use, handler), check_caller)
  })
}

fn answer<A: record of Input, O: row_ids.Searchable + Outcome of db.Recorded>(
  call: http.Call<SignedIn<User>>,
  use: repeats.Use,
  handler: pure fn(Officer, edit Tx, ..A) -> O fails error.Error | Taken allowing marks.InTx,
) -> http.Response {
  key = repeats.key_sent(call, use)
  verbs.change_once<Router, Officer, A, O>(call, key, use, (officer, tx) => {
    handler(officer, edit tx, ..call.inputs<A>())
  }) catch Taken(_) {
    in_line(() => verbs.change_once<Router, Officer, A, O>(call, key, use, (officer, tx) => {
      wait_for_turn(edit tx)  // It's free by now, unless another change has slipped in.
      handler(officer, edit tx, ..call.inputs<A>()) catch Taken(_) { panic("it has the turn") }
    }))
  }
}

// A caller who may not make the change is told so before a large or slow body is read.
fn check_caller(call: http.Call<SignedIn<User>>) {
  _ = db.snapshot(tx => Officer.admit(call.verified(), (), edit tx))
}

type Planned = http.Planned<http.Writes, SignedIn<User>>

// A method and a path, for a handler whose inputs are A.
pub type Route<A> { planned: read Planned }

pub Route<A: record of Input> is FromLiteral<()> {
  fn plan(pieces: [Str], _known: [type_parts.Nothing?]) -> Planned fails type_parts.Refused {
    http.plan<http.Writes, User, SignedIn<User>>(pieces[0], Officer.checks, http.taken_by<A>)
  }

  fn fill(plan: Planned, .._holes: ()) -> Route<A> { Route { planned: plan } }
}
