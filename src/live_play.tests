// Mergers that take a long time, while people play. A slow database stands in for large worlds.
import keys { KeyChecks }
import tasks
import server/scenarios { TestClient, set_peer }
import ./clash { Clash, add_clash }
import ./scenes { add_character, add_merger, add_world, admin, test_keys, with_server }

with scenarios
with Keys, KeyChecks = test_keys()

// About how many times an apply waits for the database.
const round_trips = 20

// None of these alters what the merger would do.
type Play = active_in_source | active_in_target | finds_item | finds_item_elsewhere

fn play_once(play: Play, game: Clash, abroad: Int) {
  match play {
    :active_in_source => report_activity(game.cy_oak)
    :active_in_target => report_activity(game.ann_elm)
    :finds_item => find_item(game.ann_ash)
    :finds_item_elsewhere => find_item(abroad)
  }
}

fn patient() -> TestClient { admin().with_timeout(10m) }

fn report_activity(character: Int) {
  body = `{"last_active_at":"2027-02-01T00:00:00Z"}`
  expect patient().put("/characters/{character}/activity", body).status() == 204
}

fn find_item(character: Int) {
  expect patient().post("/characters/{character}/items", `{"kind":"gem"}`).status() == 201
}

shared port Merging = Progress { finish, is_done }
type Progress { has_finished: Bool = false }
fn Progress.finish(edit self) { @has_finished = true }
fn Progress.is_done(self) -> Bool { @has_finished }

test "a merger that takes under a minute finishes during play, and none of that is refused" {
  set_time_limit(5m)
  (duration, play) = (each(5s, 20s, 50s), each(Play.all))
  with_server(() => {
    game = add_clash()
    abroad = add_character(game.bo, add_world(), "Yew")
    merger = add_merger(game.quiet, game.busy)
    set_peer("sql", :slow(duration / round_trips))
    with Merging = Progress {} {
      _ = tasks.all(
        () => {
          expect patient().post("/mergers/{merger}/apply", "").status() == 200
          Merging.finish()
        },
        () => {
          while not Merging.is_done() { play_once(play, game, abroad) }
        },
      )
    }
  })
}
