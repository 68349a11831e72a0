// Managers add accounts, and hand out their tokens.
import error
import json { Json }
import server/auth
import server/db { Tx }
import server/http { Staff }
import server/verbs { Verbs }
import ./access { Role }
import ./names { Name }

pub fn add_routes(edit router: http.Router<Text>) { router.change("POST /accounts", add_account) }

data NewAccount is Json { name: Name, role: Role }

fn add_account(manager: Staff<Text>, edit tx: Tx, new: NewAccount) -> http.Response {
  token = auth.new_token()
  id = tx.execute_one<Int>("""
    insert into {access.accounts_for_manager(manager)} (name, role, token_hash)
    values ({new.name}, {new.role}, {token.hash})
    on conflict (name) do nothing returning id
    """)
    else fail error.conflict("An account has that name already.", code: "name_taken")

  http.json(201, json.object().put("id", id).finish()).with_token("token", token)
}
