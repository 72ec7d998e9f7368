// Recording volumes, their missing pages and their availability.
import server/scenarios { anonymous, kill, start }
import /src/main { with_server }
import ./helpers/cataloger {
  add_entries, admin, lose_pages, put_volume, restore_pages, set_available,
}
import ./helpers/catalogs { add_exodus }

with main

test "a volume is recorded, described afresh and removed" {
  with_server(() => {
    add_exodus()
    expect put_volume("a", "hebrew", "original/20-21/1-9 rashi/20:13/5").status() == 204
    shown = anonymous().get("/volumes/a")
    expect shown.text_at("shelf_mark") == "222.12" and shown.int_at("contents.size") == 2
    expect shown.json_at("contents.0")
      == `{"work":"exodus","text":"original","verses":"20:1-21:10","pages":"1-9"}`

    expect put_volume("a", "english", "onkelos/20:26/3").status() == 204
    expect anonymous().get("/volumes/a").int_at("contents.size") == 1
    expect anonymous().get("/volumes").text_at("items.0.edition") == "english"
    expect admin().delete("/texts/onkelos").status() == 409
    expect admin().delete("/editions/english/numberings/exodus").status() == 409

    expect admin().delete("/volumes/a").status() == 204
    expect anonymous().get("/volumes/a").status() == 404
    expect admin().delete("/texts/onkelos").status() == 204
  })
}

test "a stretch has to be in its own edition's map, and a refusal changes nothing" {
  with_server(() => {
    add_exodus()
    add_entries("works/job")
    _ = put_volume("a", "hebrew", "original/20/1-9")
    before = anonymous().get("/volumes/a").body
    for (reply, code, field) in [
      (
        put_volume("a", "hebrew", "rashi/20/1 rashi/20:24-26/2"),
        "not_in_map",
        "contents[1].verses",
      ),
      (put_volume("a", "hebrew", "sforno/20/1"), "unknown_text", "contents[0].text"),
      (put_volume("a", "hebrew", "rashi/20/1", "job"), "no_numbering", "contents[0].work"),
      (put_volume("a", "vilna", "rashi/20/1"), "unknown_edition", "edition"),
    ] {
      expect reply.status() == 422 and reply.text_at("code") == code
      expect reply.text_at("field") == field
    }

    expect put_volume("a", "hebrew", "rashi/20/9-1").status() == 400
    expect anonymous().get("/volumes/a").body == before
  })
}

test "missing pages and availability outlast a new description, and a restart" {
  with_server(() => {
    add_exodus()
    _ = put_volume("a", "hebrew", "original/20/1-9")
    expect anonymous().get("/volumes/a").json_at("is_available") == "true"
    expect set_available("a", false).status() == 204 and lose_pages("a", "2-6").status() == 204
    expect restore_pages("a", "4-5").status() == 204
    _ = put_volume("a", "hebrew", "original/20-21/1-20")
    kill()
    start([])

    shown = anonymous().get("/volumes/a")
    expect shown.json_at("missing_pages") == `["2-3","6"]`
      and shown.json_at("is_available") == "false"
    expect set_available("b", false).status() == 404 and lose_pages("b", "1").status() == 404
    expect restore_pages("b", "1").status() == 404
  })
}
