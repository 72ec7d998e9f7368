// These tests run the real server beside an empty database, on a simulated network and clock.
import keys { FakeKeys }
import server/db { Schema }
import server/scenarios { TestClient, anonymous, as_user }
import server/test_db

with scenarios

const admin_token: Str = "the admin's token for tests"

// The test database accepts any client, so its password is empty.
with Keys, KeyChecks =
  FakeKeys.with_keys([("DATABASE_URL", "".bytes), ("ADMIN_TOKEN", admin_token.bytes)])

fn with_server(scene: fn()) { test_db.run(main, database.Migrations.steps, scene) }

fn with_token(name: Str, token: Str) -> TestClient {
  as_user(name).with_header("authorization", "Bearer {token}")
}

fn admin() -> TestClient { with_token("admin", admin_token) }

fn add_cataloger(name: Str) -> TestClient {
  with_token(name, admin().post("/catalogers/{name}/token", "").text_at("token"))
}

test "only the admin hands out tokens, and a replaced or withdrawn one stops working" {
  with_server(() => {
    body = `{"title":"Exodus"}`
    first = add_cataloger("miriam")
    expect first.put("/works/exodus", body).status() == 200
    expect first.post("/catalogers/dan/token", "").status() == 403
    expect first.delete("/catalogers/miriam").status() == 403
    expect add_cataloger("admin").post("/catalogers/dan/token", "").status() == 403

    second = add_cataloger("miriam")
    expect first.put("/works/exodus", body).status() == 401
    expect second.put("/works/exodus", body).status() == 200
    expect admin().delete("/catalogers/miriam").status() == 204
    expect second.put("/works/exodus", body).status() == 401
  })
}

test "a work is recorded under its key, and can be given another title" {
  with_server(() => {
    expect anonymous().put("/works/exodus", `{"title":"Exodus"}`).status() == 401
    expect admin().put("/works/exodus", `{"title":"Exodus"}`).status() == 200
    expect admin().put("/works/exodus", `{"title":"שמות"}`).text_at("title") == "שמות"
    expect admin().put("/works/exodus", `{"title":" "}`).status() == 400
    expect admin().put("/works/Exodus", `{"title":"Exodus"}`).status() == 404
    expect test_db.rows("select title from work").size == 1
  })
}

test "anyone can list the works, texts and editions, but only a cataloger can remove one" {
  with_server(() => {
    for kind in ["works", "texts", "editions"] {
      for key in ["b", "a"] { _ = admin().put("/{kind}/{key}", `{"title":"Some title"}`) }
      first = anonymous().get("/{kind}?limit=1")
      expect first.text_at("items.0.key") == "a"
      expect anonymous().get("/{kind}?after={first.text_at("next")}").text_at("items.0.key") == "b"
      expect anonymous().delete("/{kind}/a").status() == 401
      expect admin().delete("/{kind}/a").status() == 204
      expect admin().delete("/{kind}/a").status() == 404
      expect anonymous().get("/{kind}").text_at("items.0.key") == "b"
    }
  })
}

test "the original is always among the texts" {
  with_server(() => {
    expect admin().delete("/texts/original").status() == 409
    expect anonymous().get("/texts").text_at("items.0.key") == "original"
  })
}
