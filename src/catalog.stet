// The routes for the things that volumes and searches name.
import json { Json }
import sql { Row }
import server/db { Tx }
import server/http
import server/verbs { Verbs }
import ./access { Cataloger }
import ./names { Slug, Title }

pub fn add_routes(edit router: http.Router<Text>) { router.change("PUT /works/:key", put_work) }

data Titled is Json { title: Title }
data Entry is Json, Row { key: Text, title: Text }

fn put_work(cataloger: Cataloger, edit tx: Tx, key: Slug, given: Titled) -> Entry {
  tx.execute("""
    insert into {access.works_to_edit(cataloger)} (key, title) values ({key}, {given.title})
    on conflict (key) do update set title = excluded.title
    """)
  Entry { key, title: given.title }
}
