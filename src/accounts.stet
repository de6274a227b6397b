// An admin gives out the accounts of liaisons and auditors. Residents have none.
import json { Json }
import sql { Row }
import server/auth
import server/db { Page, Tx }
import server/http
import server/row
import server/verbs { Verbs }
import ./access { Admin, Role }
import ./api { Label, Paging }

pub fn add_routes(edit router: http.Router<Text>) {
  router.change("POST /accounts", add)
  router.read("GET /accounts", list)
  router.change("DELETE /accounts/:id", remove)
}

data NewAccount is Json { name: Label, role: Role }

// Only the token's hash is kept, so this reply is the one time that it's shown.
fn add(admin: Admin, edit tx: Tx, new: NewAccount) -> http.Response {
  token = auth.new_token()
  id = row.required(tx.execute_one<Int>("""
    insert into {access.accounts(admin)} (name, role, token_hash)
    values ({new.name}, {new.role}, {token.hash}) returning id
    """))

  http.json(201, json.object().put("id", id).finish()).with_token("token", token)
}

data Account is Json, Row { id: Int, name: Text, role: Role }

fn list(admin: Admin, paging: Paging) -> Page<Account> {
  db.page<Account>(access.accounts(admin), "id", paging.page())
}

fn remove(admin: Admin, edit tx: Tx, id: Int) {
  tx.must_change("delete from {access.accounts(admin)} where id = {id}")
}
