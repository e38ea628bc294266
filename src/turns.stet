// The routes that write, and how they take turns with a merger.
//
// A merger reads and writes so much that a write in any world can spoil its transaction. So writes
// wait while one is made or applied, on every copy of the server. That only saves the merger from
// being run again. What keeps the data right is that every transaction is serializable.
//
// src/time_limits says how long each may take.
import error
import queue
import tasks
import type_parts
import server/db { Db, Tx }
import server/http { Input }
import server/marks
import server/repeats
import server/row_ids
import server/slots
import server/verbs { Caller, Outcome }
import ./locks
import ./time_limits { max_idle_time }

// Like `router.change`, for a write that waits for a merger.
pub inline fn add_write<W: Caller<Text>, A: record of Input, R: row_ids.Searchable + Outcome of db.Recorded>(
  edit router: http.Router<Text>,
  route: Route<W, A>,
  handler: pure fn(W, edit Tx, ..A) -> R fails error.Error allowing marks.InTx,
  key: repeats.Use = :optional,
) {
  from handler

  router.writes(route.planned, call => {
    sent_key = repeats.key_sent(call, key)
    began = Clock.monotonic()
    loop {
      return verbs.change_once<http.Router<Text>, W, A, R>(call, sent_key, key, (caller, tx) => {
        if not locks.try_to_share_turn(edit tx) { fail MergerIsRunning {} }
        handler(caller, edit tx, ..call.inputs<A>())
      }) catch MergerIsRunning(_) {
        // It waits outside its transaction, so that reads have connections to use.
        if tasks.sleep(min(10ms + (Clock.monotonic() - began) / 20, 1s)) is not :woke {
          fail still_merging()
        }

        continue
      }
    }
  })
}

// Like `router.change`. Writes wait for each request whose inputs pass `holds_writes`.
pub inline fn add_merger<W: Caller<Text>, A: record of Input, R: row_ids.Searchable + Outcome of db.Recorded>(
  edit router: http.Router<Text>,
  database: db.Database,
  route: Route<W, A>,
  handler: pure fn(W, edit Tx, ..A) -> R fails error.Error allowing marks.InTx,
  holds_writes: pure fn(..A) -> Bool,
) {
  from database, handler, holds_writes

  router.writes(route.planned, call => {
    key = repeats.key_sent(call)
    holding_writes_if(holds_writes(..call.inputs<A>()), database, () => {
      verbs.change_once<http.Router<Text>, W, A, R>(call, key, :optional, (caller, tx) => {
        handler(caller, edit tx, ..call.inputs<A>())
      })
    })
  })
}

// ## The lock

type MergerIsRunning {}

fn still_merging() -> error.Error {
  error.with_retry_after(error.unavailable("a merger is still running"), 1s)
}

// The task that holds the lock tells the merger to begin through this.
shared port GoAhead = queue.Queue<()> { handle }

fn go_ahead(take request: queue.Request<()>) -> queue.Response<()> { GoAhead.handle(request) }
fn give_go_ahead() { _ = queue.try_put(go_ahead, ()) }

// A second task holds the lock, on a connection of its own. If the merger's transaction took it,
// that would have begun before the writes that it waited for, and so would conflict with them.
fn holding_writes_if(
  is_needed: Bool,
  database: db.Database,
  merge: fn() -> http.Response fails error.Error,
) -> http.Response {
  if not is_needed { return merge() }

  // Mergers wait here for one another, so that only one has that extra connection.
  slots.run_when_free("mergers", () => 1, forever, () => {
    with GoAhead = queue.Queue<()>.new(1) {
      tasks.cancel_when(
        () => {
          if queue.pop(go_ahead) is not :ok(_) { fail still_merging() }
          merge()
        },
        () => hold_writes(database),
      )
    }
  }) else fail still_merging()
}

// If it can't get the lock, or loses it, the merger goes on without. So this only returns once it's
// canceled, since returning sooner would cancel the merger.
fn hold_writes(database: db.Database) {
  with db.Pool = db.new_pool(), Db = database {
    hold_lock() catch e {
      if not tasks.is_canceled() { Log.line("a merger goes on without holding writes: {e}") }
    }
  }

  give_go_ahead()
  while tasks.sleep(forever) is :woke {}
}

// Gives the go-ahead once it has the lock, and then keeps its transaction from being idle too long.
fn hold_lock() {
  var nothing = ()
  db.long_snapshot(edit nothing, (tx, _) => {
    _ = tx.one<Text>("""
      select set_config('idle_in_transaction_session_timeout', {max_idle_time.ms()}::text, true)
        || pg_advisory_xact_lock({locks.turns_key})::text
      """)
    give_go_ahead()
    while tasks.sleep(max_idle_time / 4) is :woke { _ = tx.one<Int>("select 1") }
  })
}

// ## Routes

// A route's method and path, checked against the handler's inputs when the program is built. This
// stands in for `verbs.Route`, which keeps private the plan that `router.writes` needs.
pub type Route<W: Caller<Text>, A> { planned: read http.Planned<http.Writes, W.By> }

pub Route<W: Caller<Text>, A: record of Input> is FromLiteral<()> {
  fn plan(pieces: [Str], _known: [type_parts.Nothing?]) -> http.Planned<http.Writes, W.By>
      fails type_parts.Refused {
    http.plan<http.Writes, Text, W.By>(pieces[0], W.checks, http.taken_by<A>, role: W.role)
  }

  fn fill(planned: http.Planned<http.Writes, W.By>, .._holes: ()) -> Route<W, A> {
    Route { planned }
  }
}
