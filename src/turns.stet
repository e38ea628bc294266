// The routes that write, and how they take turns with a merger.
//
// A merger reads and writes so much that a write in any world can spoil its transaction. So writes
// wait while one is made or applied, on every copy of the server. That only saves the merger from
// being run again. What keeps the data right is that every transaction is serializable.
import error
import tasks
import type_parts
import server/db { Db, Tx }
import server/http { Input }
import server/marks
import server/repeats
import server/row_ids
import server/slots
import server/verbs { Caller, Outcome }
import ./locks { Lock }
import ./time_limits { max_idle_time }

// Like `router.change`, for a write that waits for a merger.
pub inline fn add_write<W: Caller<Text>, A: record of Input, R: row_ids.Searchable + Outcome of db.Recorded>(
  edit router: http.Router<Text>,
  route: Route<W, A>,
  handler: pure fn(W, edit Tx, ..A) -> R fails error.Error allowing marks.InTx,
  key: repeats.Use = :optional,
) {
  from handler

  router.writes(route.planned, call => {
    sent_key = repeats.key_sent(call, key)
    began = Clock.monotonic()
    loop {
      return verbs.change_once<http.Router<Text>, W, A, R>(call, sent_key, key, (caller, tx) => {
        if not locks.try_to_share(edit tx, :turns) { fail MergerIsRunning {} }
        handler(caller, edit tx, ..call.inputs<A>())
      }) catch MergerIsRunning(_) {
        // It waits outside its transaction, so that reads have connections to use.
        if tasks.sleep(min(10ms + (Clock.monotonic() - began) / 20, 1s)) is not :woke {
          fail still_merging()
        }

        continue
      }
    }
  })
}

// Like `router.change`. Writes wait for each request whose inputs pass `holds_writes`.
pub inline fn add_merger<W: Caller<Text>, A: record of Input, R: row_ids.Searchable + Outcome of db.Recorded>(
  edit router: http.Router<Text>,
  database: db.Database,
  route: Route<W, A>,
  handler: pure fn(W, edit Tx, ..A) -> R fails error.Error allowing marks.InTx,
  holds_writes: pure fn(..A) -> Bool,
) {
  from database, handler, holds_writes

  router.writes(route.planned, call => {
    key = repeats.key_sent(call)
    holding_writes_if(holds_writes(..call.inputs<A>()), database, () => {
      verbs.change_once<http.Router<Text>, W, A, R>(call, key, :optional, (caller, tx) => {
        handler(caller, edit tx, ..call.inputs<A>())
      })
    })
  })
}

// ## The lock

type MergerIsRunning {}

fn still_merging() -> error.Error {
  error.with_retry_after(error.unavailable("a merger is still running"), 1s)
}

shared port Hold = HoldState { begin, has_begun }
type HoldState { is_begun: Bool = false }
const begun = tasks.Notify.new()

fn HoldState.begin(edit self) {
  @is_begun = true
  begun.wake_all()
}

fn HoldState.has_begun(self) -> Bool { @is_begun }

// The lock is held on a connection of its own. If the merger's transaction took it, that would have
// begun before the writes that it waited for, and so would conflict with them.
fn holding_writes_if(
  is_needed: Bool,
  database: db.Database,
  merge: fn() -> http.Response fails error.Error,
) -> http.Response {
  if not is_needed { return merge() }

  slots.run_when_free("mergers", () => 1, forever, () => {
    with Hold = HoldState {} {
      tasks.cancel_when(
        () => {
          if not begun.wait_until(forever, () => Hold.has_begun()) { fail still_merging() }
          merge()
        },
        () => {
          with db.Pool = db.new_pool(), Db = database {
            hold_until_canceled() catch e {
              if not tasks.is_canceled() {
                Log.line("a merger goes on without holding writes: {e}")
              }
            }
          }

          Hold.begin()
          while tasks.sleep(forever) is :woke {}
        },
      )
    }
  }) else fail still_merging()
}

fn hold_until_canceled() {
  var nothing = ()
  db.long_snapshot(edit nothing, (tx, _) => {
    _ = tx.one<Text>("""
      select set_config('idle_in_transaction_session_timeout', {max_idle_time.ms()}::text, true)
        || pg_advisory_xact_lock(key)::text
      from {Lock.turns.key()} wanted
      """)
    Hold.begin()
    while tasks.sleep(max_idle_time / 4) is :woke { _ = tx.one<Int>("select 1") }
  })
}

// ## Routes

// A route's method and path, checked against the handler's inputs when the program is built.
pub type Route<W: Caller<Text>, A> { planned: read http.Planned<http.Writes, W.By> }

pub Route<W: Caller<Text>, A: record of Input> is FromLiteral<()> {
  fn plan(pieces: [Str], _known: [type_parts.Nothing?]) -> http.Planned<http.Writes, W.By>
      fails type_parts.Refused {
    http.plan<http.Writes, Text, W.By>(pieces[0], W.checks, http.taken_by<A>, role: W.role)
  }

  fn fill(planned: http.Planned<http.Writes, W.By>, .._holes: ()) -> Route<W, A> {
    Route { planned }
  }
}
