import keys
import server/scenarios { TestClient, anonymous, start }
import ./scenes {
  add_account, add_player, admin, column, issue_token, test_keys, with_server, with_token,
}

with scenarios
with Keys, keys.KeyChecks = test_keys()

test "only operators hand out tokens, and a new token ends the last one" {
  with_server(() => {
    ann = add_player("ann")
    expect ann.client.get("/worlds").status() == 200 and anonymous().get("/worlds").status() == 401
    expect ann.client.post("/accounts/{ann.id}/token", "").status() == 403
    expect admin().post("/accounts/{ann.id}/token", "").status() == 201
    expect ann.client.get("/worlds").status() == 401
  })
}

test "a repeated request for a token gets a new one, and ADMIN_TOKEN works beside that" {
  with_server(() => {
    operator = admin().with_header("idempotency-key", "a new token")
    replies = List.filled_by(2, _ => operator.post("/accounts/1/token", ""))
    expect replies.map(reply => reply.status()) == [201, 201]
    holders = replies.map(reply => with_token("holder", reply.text_at("token")))
    expect holders.map(holder => holder.get("/accounts").status()) == [401, 200]
    expect admin().get("/accounts").status() == 200
  })
}

test "the health check needs no token" {
  with_server(() => { expect anonymous().get("/healthz").status() == 200 })
}

fn add_spy() -> TestClient { issue_token(admin(), add_account("spy", "operator"), "spy") }

test "only operators list the accounts, and each has just its id, name and role" {
  with_server(() => {
    ann = add_player("ann")
    spy = add_spy()
    _ = issue_token(admin(), 1, "account 1")
    expect spy.get("/accounts").json_at("items")
      == `[{"id":1,"name":"admin","role":"operator"},{"id":2,"name":"ann","role":"player"},`
        + `{"id":3,"name":"spy","role":"operator"}]`

    expect column(admin(), "/accounts?limit=2", "id") == "1 2"
    next = admin().get("/accounts?limit=2").text_at("next")
    expect column(admin(), "/accounts?limit=2&after={next}", "id") == "3"
    expect column(admin(), "/accounts?role=operator", "id") == "1 3"
    expect column(admin(), "/accounts?role=player", "id") == "2"
    expect admin().get("/accounts?role=king").status() == 400
    expect ann.client.get("/accounts").status() == 403
    expect anonymous().get("/accounts").status() == 401
  })
}

test "README.md's steps after a leak end every operator's token, and no player's" {
  with_server(() => {
    ann = add_player("ann")
    leaked = [admin(), issue_token(admin(), 1, "account 1"), add_spy()]

    new_token = "the admin's token after the leak"
    Keys.put("ADMIN_TOKEN", new_token.bytes)
    start([])
    owner = with_token("owner", new_token)
    operators = owner.get("/accounts?role=operator")
    for i in 0..operators.int_at("items.size") {
      _ = issue_token(owner, operators.int_at("items.{i}.id"), "operator {i}")
    }

    for intruder in leaked { expect intruder.get("/worlds").status() == 401 }
    expect ann.client.get("/worlds").status() == 200
  })
}
