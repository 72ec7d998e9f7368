// Who may change the catalog, and who may hand out tokens.
import server/scenarios { anonymous }
import server/two_worlds
import /src/main { with_server }
import /src/samples
import ./helpers/cataloger { add_cataloger, admin, map_body, put_volume, with_token }
import ./helpers/catalogs { add_exodus }

with main

test "only the admin hands out tokens, and a replaced or withdrawn one stops working" {
  with_server(() => {
    body = `{"title":"Exodus"}`
    first = add_cataloger("miriam")
    expect first.put("/works/exodus", body).status() == 200
    expect first.post("/catalogers/dan/token", "").status() == 403
    expect first.delete("/catalogers/miriam").status() == 403
    expect add_cataloger("admin").post("/catalogers/dan/token", "").status() == 403

    second = add_cataloger("miriam")
    expect first.put("/works/exodus", body).status() == 401
    expect second.put("/works/exodus", body).status() == 200
    expect admin().delete("/catalogers/miriam").status() == 204
    expect second.put("/works/exodus", body).status() == 401
  })
}

test "someone who isn't a cataloger can't change the catalog" {
  with_server(() => {
    add_exodus()
    _ = put_volume("a", "hebrew", "original/20/1-9")
    records = [
      "/works/exodus", "/texts/rashi", "/editions/odd", "/editions/odd/numberings/exodus",
      "/volumes/a", "/volumes/a/missing-pages/1",
    ]

    for stranger in [anonymous(), with_token("guesser", "not a token that was issued")] {
      for path in records {
        expect stranger.put(path, "\{}").status() == 401 and stranger.delete(path).status() == 401
      }

      expect stranger.put("/volumes/a/availability", `{"is_available":false}`).status() == 401
      expect stranger.post("/catalogers/me/token", "").status() == 401
    }
  })
}

test "nobody but the admin can tell that a cataloger has been given a token" {
  set_time_limit(120s)
  two_worlds.run(with_server, worlds => {
    outsiders = [add_cataloger("dan"), anonymous()]
    _ = worlds.secretly(owner: admin(), outsiders, () => {
      _ = admin().post("/catalogers/ruth/token", "")
      admin().post("/catalogers/miriam/token", "")
    })

    // No route lists the catalogers, so withdrawing one is the admin's only way to tell.
    _ = admin().delete("/catalogers/ruth")

    // These are the routes that the test can't make up arguments for.
    for outsider in outsiders {
      _ = outsider.put("/editions/miriam/numberings/miriam", map_body(samples.runs_of("1:1=1")))
      _ = outsider.put("/volumes/miriam/missing-pages/1", "")
      for path in [
        "texts/miriam", "editions/miriam/numberings/miriam", "volumes/miriam",
        "volumes/miriam/missing-pages/1",
      ] {
        _ = outsider.delete("/{path}")
      }
    }
  })
}
