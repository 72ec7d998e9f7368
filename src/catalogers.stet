// The admin hands out catalogers' tokens, and takes them back.
import server/auth
import server/db { Tx }
import server/http
import server/verbs { Verbs }
import ./access { Admin }
import ./names { Slug }

pub fn add_routes(edit router: http.Router<Text>) {
  claim before http.Router.adds(_, route, _) { route.entry is :staff }

  router.change("POST /catalogers/:key/token", issue_token)
  router.change("DELETE /catalogers/:key", remove_cataloger)
}

// Adds the cataloger if they're new. Otherwise their last token stops working.
fn issue_token(admin: Admin, edit tx: Tx, key: Slug) -> http.Response {
  token = auth.new_token()
  tx.execute("""
    insert into {access.catalogers_to_edit(admin)} (key, token_hash) values ({key}, {token.hash})
    on conflict (key) do update set token_hash = excluded.token_hash
    """)
  http.json_with_token(201, "token", token)
}

fn remove_cataloger(admin: Admin, edit tx: Tx, key: Slug) {
  tx.must_change("delete from {access.catalogers_to_edit(admin)} where key = {key}")
}
