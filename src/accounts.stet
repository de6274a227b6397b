// An admin gives out the accounts of liaisons and auditors. Residents have none.
import json { Json }
import server/auth
import server/db { Tx }
import server/http
import server/row
import server/verbs { Verbs }
import ./access { Admin, Role }
import ./api { Label }

pub fn add_routes(edit router: http.Router<Text>) { router.change("POST /accounts", add) }

data NewAccount is Json { name: Label, role: Role }

// Only the token's hash is kept, so this reply is the one time that it's shown.
fn add(admin: Admin, edit tx: Tx, new: NewAccount) -> http.Response {
  token = auth.new_token()
  id = row.required(tx.execute_one<Int>("""
    insert into {access.accounts(admin)} (name, role, token_hash)
    values ({new.name}, {new.role}, {token.hash}) returning id
    """))

  http.json(201, json.object().put("id", id).finish()).with_token("token", token)
}
