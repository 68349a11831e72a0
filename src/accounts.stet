// Managers add accounts, and hand out their tokens.
import error
import json { Json }
import sql { Row }
import server/auth
import server/db { Page, Tx }
import server/http { Staff }
import server/owned
import server/verbs { Verbs }
import ./access { Bearer, Role }
import ./names { Name }

pub fn add_routes(edit router: http.Router<Bearer>) {
  router.change("POST /accounts", add_account)
  router.read("GET /accounts", list_accounts)

  // A token is never stored, so a retry can't be sent the same one. It gets a new one.
  router.change("POST /accounts/:id/token", replace_token, key: :ignored)
}

data NewAccount is Json { name: Name, role: Role }

fn add_account(manager: Staff<Bearer>, edit tx: Tx, new: NewAccount) -> http.Response {
  access.hold_token(edit tx, http.caller_of_staff(manager))
  token = auth.new_token()
  id = tx.execute_one<Int>("""
    insert into {access.accounts_for_manager(manager)} (name, role, token_hash)
    values ({new.name}, {new.role}, {token.hash})
    on conflict (name) do nothing returning id
    """)
    else fail error.conflict("An account has that name already.", code: "name_taken")

  http.json(201, json.object().put("id", id).finish()).with_token("token", token)
}

data Account is Json, Row { id: Int, name: Text, role: Role }

fn list_accounts(manager: Staff<Bearer>, paging: owned.Wanted<100>) -> Page<Account> {
  db.page<Account>(access.accounts_for_manager(manager), "id", paging.page())
}

// This is also how to shut someone out, since their last token stops working.
fn replace_token(manager: Staff<Bearer>, edit tx: Tx, id: Int) -> http.Response {
  access.hold_token(edit tx, http.caller_of_staff(manager))
  if id == access.admin_id {
    fail error.conflict(
      "To replace the admin's token, change ADMIN_TOKEN and restart the service.",
      code: "token_is_a_setting",
    )
  }

  token = auth.new_token()
  tx.must_change(
    "update {access.accounts_for_manager(manager)} set token_hash = {token.hash} where id = {id}"
  )
  http.json_with_token(201, "token", token)
}
