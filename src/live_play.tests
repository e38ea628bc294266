// Mergers that take a long time, while people play. A slow database stands in for large worlds.
import keys { KeyChecks }
import tasks
import server/scenarios { Reply, TestClient, set_peer }
import ./clash { Clash, add_clash }
import ./scenes {
  add_character, add_merger, add_world, admin, binding_body, created_id, test_keys, with_server,
}

with scenarios
with Keys, KeyChecks = test_keys()

// About how many times an apply waits for the database.
const round_trips = 20

// None of these alters what the merger would do.
type Play = active_in_source | active_in_target | finds_item | finds_item_elsewhere

fn play_once(play: Play, game: Clash, abroad: Int) {
  match play {
    :active_in_source => report_activity(game.cy_oak)
    :active_in_target => report_activity(game.ann_elm)
    :finds_item => find_item(game.ann_ash)
    :finds_item_elsewhere => find_item(abroad)
  }
}

fn patient() -> TestClient { admin().with_timeout(1h) }

fn report_activity(character: Int) {
  body = `{"last_active_at":"2027-02-01T00:00:00Z"}`
  expect patient().put("/characters/{character}/activity", body).status() == 204
}

fn find_item(character: Int) {
  expect patient().post("/characters/{character}/items", `{"kind":"gem"}`).status() == 201
}

shared port Merging = Progress { finish, is_done }
type Progress { has_finished: Bool = false }
fn Progress.finish(edit self) { @has_finished = true }
fn Progress.is_done(self) -> Bool { @has_finished }

// Sends an operator's request, and plays until it's answered.
fn send_during(play: Play, game: Clash, abroad: Int, path: Str, body: Str = "") -> Reply {
  with Merging = Progress {} {
    (reply, _) = tasks.all(
      () => {
        answer = patient().post(path, body)
        Merging.finish()
        answer
      },
      () => {
        while not Merging.is_done() { play_once(play, game, abroad) }
      },
    )

    reply
  }
}

test "a merger that takes under a minute finishes during play, and none of that is refused" {
  set_time_limit(5m)
  (duration, play) = (each(5s, 20s, 50s), each(Play.all))
  with_server(() => {
    game = add_clash()
    abroad = add_character(game.bob, add_world(), "Yew")
    merger = add_merger(game.quiet, game.busy)
    set_peer("sql", :slow(duration / round_trips))
    expect send_during(play, game, abroad, "/mergers/{merger}/apply").status() == 200
  })
}

// Returns how long it took to make a binding merger of new worlds and apply it, during play there.
fn time_merger(duration: Duration, play: Play) -> Duration {
  set_peer("sql", :ok)
  game = add_clash()
  abroad = add_character(game.bob, add_world(), "Yew")
  set_peer("sql", :slow(duration / round_trips))
  began = Clock.monotonic()
  made = send_during(play, game, abroad, "/mergers", binding_body(game.quiet, game.busy))
  expect send_during(play, game, abroad, "/mergers/{created_id(made)}/apply").status() == 200
  Clock.monotonic() - began
}

test "play can't keep a binding merger from being made or applied, even if that takes minutes" {
  set_time_limit(5m)
  (duration, play) = (each(5s, 50s, 90s, 3m), each(Play.all))
  with_server(() => { _ = time_merger(duration, play) })
}

test "a small merger takes about as long just after a large one" {
  set_time_limit(5m)
  with_server(() => {
    usual = time_merger(1s, :active_in_source)
    _ = time_merger(30s, :active_in_source)
    expect time_merger(1s, :active_in_source) < 2 * usual
  })
}

test "no merger is slowed by those before it, whatever their sizes and the play" {
  set_time_limit(5m)
  (earlier, later, play) = (each(1s, 3m), each(1s, 10s), each(Play.all))
  with_server(() => {
    usual = time_merger(later, play)
    for duration in [earlier, later, later] {
      taken = time_merger(duration, play)
      expect duration != later or taken < 2 * usual
    }
  })
}

test "reads don't wait for a merger, however many writes do" {
  set_time_limit(2m)
  with_server(() => {
    game = add_clash()
    merger = add_merger(game.quiet, game.busy)
    set_peer("sql", :slow(1s))
    _ = tasks.map_index(22, caller => {
      _ = tasks.sleep(if caller == 0 { 0s } else if caller < 21 { 10s } else { 20s })
      if caller == 0 {
        expect patient().post("/mergers/{merger}/apply", "").status() == 200
      } else if caller < 21 {
        find_item(game.ann_ash)
      } else {
        expect patient().get("/mergers/{merger}").json_at("applied_at") == "null"
      }
    })
  })
}
