import keys
import server/scenarios { anonymous }
import ./scenes { add_player, admin, test_keys, with_server }

with scenarios
with Keys, keys.KeyChecks = test_keys()

test "only operators hand out tokens, and a new token ends the last one" {
  with_server(() => {
    ann = add_player("ann")
    expect ann.client.get("/worlds").status() == 200 and anonymous().get("/worlds").status() == 401
    expect ann.client.post("/accounts/{ann.id}/token", "").status() == 403
    expect admin().post("/accounts/{ann.id}/token", "").status() == 201
    expect ann.client.get("/worlds").status() == 401
  })
}
