// Operators add and list accounts, and hand out their tokens.
import json { Json }
import sql { Row }
import server/auth
import server/db { Page, Tx }
import server/http { Created }
import server/row
import server/verbs { Verbs }
import ./access { Operator, Role }
import ./api { Added, Name, Paging }
import ./turns

pub fn add_routes(edit router: http.Router<Text>) {
  router.read("GET /accounts", list_accounts)
  turns.add_write(edit router, "POST /accounts", create_account)

  // A token is never stored, so a retry can't be sent the same one. It gets a new one.
  turns.add_write(edit router, "POST /accounts/:id/token", replace_token, key: :ignored)
}

data Account is Json, Row { id: Int, name: Text, role: Role }
data Filter is http.Query { role: Role? = none }

fn list_accounts(operator: Operator, filter: Filter, paging: Paging) -> Page<Account> {
  var rows = access.accounts(operator)
  if filter.role is some(role) { rows = rows.where("role = {role}") }
  db.page<Account>(rows, "id", paging.page())
}

data NewAccount is Json { name: Name, role: Role }

fn create_account(operator: Operator, edit tx: Tx, new: NewAccount) -> Created<Added> {
  Created(row.required(tx.execute_one<Added>("""
    insert into {access.accounts(operator)} (name, role) values ({new.name}, {new.role})
    returning *
    """)))
}

// The account's last token stops working. `must_change` fails with 404 if no row matches.
fn replace_token(operator: Operator, edit tx: Tx, id: Int) -> http.Response {
  token = auth.new_token()
  tx.must_change("update {access.accounts(operator)} set token_hash = {token.hash} where id = {id}")
  http.json_with_token(201, "token", token)
}
