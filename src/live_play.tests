// Mergers that take a long time, while people play. A slow database stands in for large worlds.
import keys { KeyChecks }
import tasks
import server/scenarios { set_peer }
import ./clash { add_clash }
import ./scenes { add_merger, admin, test_keys, with_server }

with scenarios
with Keys, KeyChecks = test_keys()

// About how many times an apply waits for the database.
const round_trips = 20

test "a merger that takes 20 s finishes while activity is being reported" {
  set_time_limit(5m)
  with_server(() => {
    (game, patient) = (add_clash(), admin().with_timeout(10m))
    merger = add_merger(game.quiet, game.busy)
    set_peer("sql", :slow(20s / round_trips))
    until = Clock.now() + 5m
    _ = tasks.map_index(2, i => {
      if i == 0 {
        expect patient.post("/mergers/{merger}/apply", "").status() == 200
      }

      while i == 1 and Clock.now() < until {
        body = `{"last_active_at":"2027-02-01T00:00:00Z"}`
        _ = patient.put("/characters/{game.cy_oak}/activity", body)
      }
    })
  })
}
