// What callers get while the database is down or doesn't answer.
import server/scenarios { set_peer, wait }
import /src/main { with_server }
import ./helpers/cataloger { add_cataloger, put_volume }
import ./helpers/catalogs { add_exodus }
import ./helpers/teacher { answer_to, ask }

with main

test "while the database is down, no verse is called missing and no token is called wrong" {
  with_server(() => {
    add_exodus()
    _ = put_volume("a", "hebrew", "original/20/1-4")
    ruth = add_cataloger("ruth")

    set_peer("sql", :down)
    expect ask("hebrew", "20").status() == 503
    expect ruth.put("/volumes/a/missing-pages/1", "").status() == 503

    set_peer("sql", :ok)
    wait(1m)
    expect answer_to("hebrew", "20").is_complete
    expect ruth.put("/volumes/a/missing-pages/1", "").status() == 204
  })
}

test "a change that the database never answers gets 503, and doesn't hold up the next" {
  with_server(() => {
    add_exodus()
    set_peer("sql", :stall)
    began = Clock.monotonic()
    expect put_volume("a", "hebrew", "original/20/1-4").status() == 503
    expect Clock.monotonic() - began < 35s

    set_peer("sql", :ok)
    expect put_volume("a", "hebrew", "original/20/1-4").status() == 204
  })
}
