// A library service that finds the volumes holding a passage and its commentaries, across editions
// that number the text differently. README.md explains its terms, and NOTES.md lists the rules that
// must always hold.
//
// ## Cataloging
// The routes are in catalogers.stet, catalog.stet, edition_maps.stet and volumes.stet. access.stet
// says who may reach which rows, turns.stet has changes take turns, and database.stet has the
// tables.
//
// ## A search
// search.stet is the route. Only the second of its steps touches the database.
// 1. question.stet reads the query, with citation.stet for the passage.
// 2. loading.stet gets the passage from refusals.stet, and the volumes from search_rows.stet. It
//    counts the search's size with allowance.stet. It loads only the chapters around the
//    passage, and window.stet proves that those are enough.
// 3. plan.stet begins with all of the available volumes, and puts back those that it can do
//    without, starting with any that are avoided. choosing/ranking.stet gives it the order to try
//    them in.
// 4. answer.stet words the answer, with suggesting.stet for volumes and listing.stet for verses.
//
// ## What some volumes cover
// Each of these layers is built on the one before it, and all of them are proved.
// - A Numbering has an edition's verses of a work, each with its positions.
// - A Holding says which of those verses can be read in one volume.
// - A PositionSupply says which positions of one text the volumes of other editions supply.
// - A TextCover adds the cited edition's volumes, and says which cited verses are covered in the
//   text.
// - A WishCover says which are covered for one wish, which is a named text or a language.
// - A Plan has a WishCover for each wish, of just the volumes to suggest.
//
// The covers can only lose volumes. A Trial follows the same thing for all wishes at once, and can
// gain volumes too. Like the rest of choosing/, it's only tested. A mistake there could give a
// larger set or settle a tie wrongly, but couldn't lose a verse or leave a spare volume.
//
// As indexes, `i` is for a volume, `v` a cited verse, `w` a volume's own verse and `c` a candidate.
//
// ## Tests
// A module's own tests are beside it. Those of the whole server are in scenes/, by subject, and
// share scenes/helpers/. model.tests and library.tests are the plain models that answers are
// compared with.

import cores
import error
import json { Json }
import keys
import settings
import system
import server/config
import server/db { Db }
import server/http
import server/slots { Slots }
import ./access { Role }
import ./catalog
import ./catalogers
import ./citation { Span }
import ./database
import ./edition_maps
import ./names { Slug }
import ./search
import ./volumes

fn add_routes(edit router: http.Router<Text>) {
  // Nobody reaches a route that can save anything without signing in.
  claim before http.Router.adds(_, route, _) {
    if route.writes { route.entry is :credential | :staff }
  }

  // A cataloger names each record, so any write can simply be sent again.
  router.ignore_idempotency_keys()

  catalogers.add_routes(edit router)
  catalog.add_routes(edit router)
  edition_maps.add_routes(edit router)
  volumes.add_routes(edit router)
  search.add_routes(edit router)
  router.health("/healthz", () => true)
}

// The library gives 404 for a malformed value in a path, and tells its name but not its type. So a
// route's new `:name` has to be listed here, and a test of every route fails until it is.
fn error_response(request: http.Request, failure: error.Error) -> http.Response {
  if http.refusal_of(failure) is not some(:bad_param) { return http.json_errors(request, failure) }
  field = error.field_of(failure)
  form = match field {
    "key" | "edition" | "work" => form_of<Slug>()
    "pages" => form_of<Span>()
    else => return http.json_errors(request, failure)
  }

  http.json_errors(request, error.with_field(error.bad_request(form), field))
}

// Returns a type's own sentence about its form. Code can't name the message of a `where`, so this
// reads an empty value, and takes the sentence from the refusal.
fn form_of<T: Json + Owned>() -> error.Sentence {
  _ = json.decode<T>(`""`) catch refusal { return refusal.reason_as_sentence() }
  panic("no value in a path may be empty")
}

// HOSTS lists the names that the server answers to, and DATABASE_URL names the database.
fn main() {
  system.private_file_modes()  // so that this machine's other users can't read what it saves
  host = settings.host("HOST") else "127.0.0.1"
  port = settings.port("PORT") else 8080
  admin_token = Keys.get("ADMIN_TOKEN") else fail config.invalid("ADMIN_TOKEN", "it isn't set")
  if not keys.has_min_size(admin_token, 16) {
    fail config.invalid("ADMIN_TOKEN", "it's under 16 bytes, so it could be guessed")
  }

  http_config = http.Config { max_body: 65_536, staff_role: Int(Role.admin) }

  // Check the settings first, since a migration can't be undone.
  http_config.validate(host)

  // Changes to the catalog don't rely on this level, but take turns (turns.stet).
  var opened = db.open_from_settings(db.all_serializable())
  opened.migrate<database.Migrations>()

  // Up to four cores serve requests. They share what's created above, the database's connections
  // and the queue for turns. Each has its own copy of anything that's created inside `each`.
  with Slots = slots.SlotTable.new() {
    cores.each(config.core_count(port), _ => {
      with Db = opened {
        http.serve(
          host,
          port,
          http_config,
          request => access.sign_in(request, admin_token),
          error_response,
          add_routes,
        )
      }
    })
  }
}
