# Finding a passage across editions

This is an HTTP service for a library of religious texts. It finds the volumes that hold a passage
and its commentaries, even when editions divide and number the text differently. Catalogers record
what each volume contains, and the service keeps that in Postgres. A teacher cites a passage in an
edition that she knows. She gets a small set of available volumes, each with its own references,
and a list of whatever they leave uncovered.

## The ideas

- A **work** is a book such as Exodus. It can be read in several **texts**: the `original`, a
  commentary, or a translation.
- An **edition** has its own way of numbering a work's chapters and verses, so the same number may
  mean different words in two editions.
- A **position** is a place in a work's common sequence, which all editions share. The catalogers
  number the positions from 1, as they see fit.
- A **map** ties one edition's verses of a work to positions, and is the only way that editions are
  compared. It's a list of **runs**, each of which places some consecutive verses of one chapter.
- A **volume** is one physical copy, and follows one edition throughout. Its contents are
  **stretches**, each of which is some consecutive verses of one text and the pages that they're on.
- A **reference** tells the teacher which verses to read in a volume, in that volume's own
  numbering. It gives the pages of the whole stretch that they're in.
- A **key** is the name that a cataloger gives a work, a text, an edition or a volume. It's up to
  64 lower-case letters, digits and hyphens.

## Trying it

Run these commands in one shell, from the top of the project, since the server and the requests
need the same `ADMIN_TOKEN`. The first ones start the server in the background, on an empty
development database, and wait for it.

    stet build
    export ADMIN_TOKEN=$(openssl rand -hex 16)
    DATA=$(mktemp -d) sh kit/bin/with-database tmp/main > server.log 2>&1 &
    curl -s --retry 30 --retry-delay 1 --retry-connrefused 127.0.0.1:8080/healthz

Four of the Ten Commandments are one verse in this Hebrew edition, and four in the English one. The
next commands record both maps and a Hebrew volume that has lost a page, and then search by the
English numbers.

    put() { curl -sS -X PUT "127.0.0.1:8080/$1" -H "Authorization: Bearer $ADMIN_TOKEN" --json "${2-}"; }

    put works/exodus '{"title": "שמות"}'
    put texts/rashi '{"title": "רש״י"}'
    put editions/hebrew '{"title": "מקראות גדולות"}'
    put editions/english '{"title": "An English Bible"}'
    put editions/english/numberings/exodus '{"runs": [{"verses": "20:1-26", "positions": "1-26"}]}'
    put editions/hebrew/numberings/exodus '{"runs": [
      {"verses": "20:1-12", "positions": "1-12"},
      {"verses": "20:13", "positions": "13-16"},
      {"verses": "20:14-23", "positions": "17-26"}]}'
    put volumes/mg-2 '{"title": "ספר שמות", "shelf_mark": "222.12", "edition": "hebrew", "contents": [
      {"work": "exodus", "text": "original", "verses": "20", "pages": "101-108"},
      {"work": "exodus", "text": "rashi", "verses": "20:1-13", "pages": "109-110"},
      {"work": "exodus", "text": "rashi", "verses": "20:14-23", "pages": "111-112"}]}'
    put volumes/mg-2/missing-pages/112

    curl -sS '127.0.0.1:8080/search?work=exodus&edition=english&passage=20:13-17&with=rashi'

The search answers:

    {"passage": "20:13-17", "is_complete": false,
     "volumes": [
       {"key": "mg-2", "title": "ספר שמות", "shelf_mark": "222.12", "edition": "hebrew",
        "references": [{"text": "original", "verses": "20:13-14", "pages": "101-108"},
                       {"text": "rashi", "verses": "20:13", "pages": "109-110"}]}],
     "covered": [{"text": "original", "verses": "20:13-17", "volumes": ["mg-2"]},
                 {"text": "rashi", "verses": "20:13-16", "volumes": ["mg-2"]}],
     "missing": [{"text": "rashi", "verses": "20:17", "reason": "missing_pages"}]}

She asked for 20:13-17, and is sent to what this volume calls 20:13-14. Rashi on her last verse is
in the stretch that lost a page, so it's listed as missing. When you're done, `kill $!` stops the
server.

## Running it for a library

`stet release` proves and tests the program, and writes it to out/main. Start that with an
`ADMIN_TOKEN` of at least 16 bytes, and a `DATABASE_URL` such as
`postgres://user:password@localhost/library`. It needs Postgres 14 or later, and makes its own
tables. It listens on 127.0.0.1:8080, unless `HOST` and `PORT` say otherwise. If it's reached by a
domain name, list that in `HOSTS`.

## Cataloging

Anyone may `GET`. The other routes take a cataloger's or the admin's bearer token. Record a work, an
edition and any texts first, then the edition's map of the work, and then its volumes. A list takes
`limit`, and `after` from the last page's `next`.

| Route | Body or purpose |
|-|-|
| `GET /works`, `/texts`, `/editions`, `/volumes` | Lists them |
| `PUT`, `DELETE /works/:key`, `/editions/:key` | `{title}` |
| `PUT`, `DELETE /texts/:key` | `{title, translation_into}`. A text is a commentary, a translation, or the built-in `original` |
| `GET`, `PUT`, `DELETE /editions/:edition/numberings/:work` | `{runs: [{verses, positions}]}` |
| `GET`, `PUT`, `DELETE /volumes/:key` | `{title, shelf_mark, edition, contents: [{work, text, verses, pages}]}` |
| `PUT /volumes/:key/availability` | `{is_available}` |
| `PUT`, `DELETE /volumes/:key/missing-pages/:pages` | Marks pages such as `41-42` missing, or restored |
| `POST /catalogers/:key/token`, `DELETE /catalogers/:key` | For the admin alone: issues a token, or withdraws it |

**In a map,** each run begins where the last one ended. It has as many verses as positions, or one
verse for several positions, or several verses for one position, or no `positions` if its verses
have no counterpart. Positions may come in any order, and verse 0 is for an unnumbered heading. Give
a position to every verse that's really printed, even if no other edition has it, since a search
lists one without as missing.

**In a volume,** the stretches follow its edition's numbering. One missing page takes its whole
stretch out of use, so record short stretches around any damage. List a verse that runs from one
stretch into the next in both. It can then be read only if neither has a missing page.

**A text's `translation_into`** is optional, and says that it translates the original into one
language such as `en`, which is written like a key. Describing the text afresh without it, or with
null, removes it.

**Changes take turns,** even across several copies of the server, and each is judged by the catalog
as the last one left it. So a short write waits for any long ones ahead of it, even of another work.
Searches and other reads don't wait.

## Searching

`GET /search` always looks for the original. It takes these names, and refuses a query with any
other, such as `with[]`. The last three are optional, and may be given more than once.

| Name | Value |
|-|-|
| `work` | The work's key |
| `passage` | A citation such as `20`, `20-21`, `20:13`, `20:13-17` or `20:13-21:4` |
| `edition` | The edition whose numbering the citation follows |
| `with` | A commentary or a translation to find too, for up to 30 texts besides the original |
| `translation` | A language to find any translation into, for up to three languages |
| `avoid` | A volume to do without if possible, for up to 20 volumes |

The answer's `volumes` are the suggested set, which is small and has nothing to spare, but isn't
always the smallest possible. If either of two volumes would complete it, it has the one whose key
sorts first, unless just that one is avoided. `covered` and `missing` account for every verse, in
the teacher's numbering.

A verse is covered if it can be read in a volume of the edition that's cited, or if each of its
positions is supplied, by one edition or another. Volumes of one edition supply a position if,
between them, they have every verse that it puts there. Volumes of different editions never share
one position, since the maps don't say how their divisions of it match.

| A missing verse's `reason` | Means |
|-|-|
| `unavailable` | It would be covered if every volume were available |
| `missing_pages` | It would take some missing pages as well |
| `not_held` | Even those wouldn't cover it |
| `not_mapped` | The teacher's edition gives it no place in the common sequence, so even its own volumes don't count |

### Asking by language

A language's *candidates* are its translations, apart from any that `with` names, so asking both
ways gets a further one to compare. A language that no text in the catalog has gets 422 and
`unknown_language`.

- A verse is covered in a language if it's covered in any one candidate. Different verses may come
  from different candidates, but one verse never does. A missing verse is `unavailable`, or else
  `missing_pages`, if it would be in some one candidate.
- The volumes are suggested for everything together, so a translation in a volume that's needed
  anyway saves another.
- The candidates are ranked by how many of the cited verses the suggested volumes cover in each, and
  then by key. Each verse is given in the first in which they cover it, and only has references
  there.
- A language's lines come after the named texts', and so do its references. A `covered` line has
  `language` and the `text` that's given, and a `missing` line has `language` and no `text`.

      {"text": "jps", "language": "en", "verses": "20:13-16", "volumes": ["j"]}
      {"language": "en", "verses": "20:17", "reason": "unavailable"}

### Avoiding a volume

A volume is avoided only in the search that names it. A key that no volume in the catalog has gets
422 and `unknown_volume`.

- Other volumes are suggested in its place, even if it takes more of them. They may be other copies
  of it, of another edition, or of another translation into a language that's asked for.
- **It's still suggested if the others can't cover some verse without it,** since that verse isn't
  missing. It's then shown like any other volume, and none is added for what it already has.
- It changes neither the `missing` lines nor the search's size. If it's unavailable, or has nothing
  that's asked for, it changes nothing at all, so one list can be sent with every search.

## Errors

An error is `{error, code, field}`, with the last two where they apply. It's 400 for malformed
input, 422 if it names something that the catalog or the map lacks, and 409 for removing something
that's in use, or for a map that doesn't suit the volumes that are cataloged by it. A malformed key
or page range in a path gets 400 too, which says what form is wanted, and a well-formed key there
that the catalog lacks gets 404.

## What's proved, and what's only tested

A proof holds for every input, while a test only tries some. In short, it's proved that an answer
accounts for every verse, agrees with the volumes that were loaded, and suggests none that could be
left out. Reading requests, the SQL, the ties and the speed are only tested.

What's proved of a search starts from the query as read, and the catalog as loaded. **Reading and
loading are only tested.** That includes finding the right maps, volumes and candidates, and knowing
which volumes are available and which pages are missing.

**Proved of each answer** (`answer.find`), whatever was loaded and whatever is avoided:

- Each verse of the passage, in each text and language that was asked for, is in exactly one line of
  `covered` or `missing`, and no line goes beyond what was asked.
- The suggested volumes have all of each covered verse in the text that its line gives, so no verse
  is pieced together from two translations. For a language, that's the first candidate in which they
  cover it, ranked as above.
- A `covered` line names just the suggested volumes that help: those that have the verse in the
  cited edition, and those of another edition that supply one of its positions, alone or together.
- `is_complete` is true exactly if the suggested volumes cover everything.
- A verse is only missing if all of the available volumes together don't cover it, in its text or in
  any one of its language's candidates. Its reason is the one in the table above.
- Each suggested volume is available, and is listed once. Without any one of them, a verse would be
  lost in the original, a named text or a language.
- An avoided volume is only suggested if a verse would be lost without it, even with every available
  volume that isn't avoided. Once it's suggested, it may be used for other verses too.
- Following the references reaches all of each covered verse. A volume's references give only its
  part of the lines that name it, on every stretch that has that part.
- Each verse of a reference is cataloged on the pages that it gives, and isn't in any of that
  volume's stretches of that text that has a missing page.

**Proved of maps and citations:**

- The check for gaps passes just the maps whose verses and chapters follow one another, with none
  skipped or repeated. It can't tell if a map stops short of a chapter's real end.
- A citation that's well formed fits a map exactly if the map has both of its ends. It then stands
  for all of the map's verses from one end to the other, at the positions that the map gives them.
- A range of verses, pages or chapters that's written out reads back as the same range.

**Proved of the routes:**

- A search that's answered uses just the work, edition, passage, texts, languages and avoided
  volumes that were read from its query, and all of the volumes and candidates that were loaded for
  those.
- Every route that can save anything needs a token, and the two that issue and withdraw tokens need
  a higher role. That only the admin has that role is only tested.

**Where the proofs stop.** They don't rule out a search that's wrongly refused, crashes, or runs out
of time or memory, and they can't see what SQL does. A search loads only the chapters around its
passage. src/window.stet proves that those have every verse at the passage's positions and every
stretch that lists one, but that the SQL loads just those is only tested.

**Checked at run time.** At each commit, the database refuses a map that has a gap or an overlap,
and a stretch that begins or ends outside its map, whether it's the stretch or the map that changed.
It also refuses a language for the original. Each search checks that the runs that it loaded have no
gap between them, and that its volumes and candidates are in order of their keys, and fails with 500
if not.

**Only tested:**

- Saving and loading the right rows, and that a search sees the catalog at one moment.
- That catalogers who work at once don't get each other's changes refused, and that the outcome is
  as if one had gone first. The compiler checks that a route can only change the catalog in its
  turn.
- Reading requests, refusing malformed ones, and the JSON of replies.
- The limit on a volume's verses, whether it's the volume or its map that changes.
- That a search is refused just if its size is over the limit, and is otherwise loaded whole.
- That a database outage gives 503, and never a missing verse.
- The order of an answer's lists, that neighboring verses are joined, that no suggested volume could
  give its place to one with an earlier key, and that one volume is suggested if one would do. If
  avoided volumes are needed, that goes for them and for the others in turn.
- That avoiding a volume that's of no use changes nothing, and that avoiding one leaves the catalog,
  other searches and the search's size as they were.
- That a search ends within 10 seconds on an idle server.
- Telling whose a token is and what role it has, and that no reply tells others who has one.

## Working on it

The guide at the top of src/main.stet says where things are in the code, and NOTES.md lists the
rules that a change has to keep. `stet prove --thorough` checks the proofs, and
`stet test --thorough --scripts` runs the tests.

- The tests in src/scenes/ run the whole server, with a file for each subject. Some compare its
  searches with a plain model in random libraries, including ones with two works whose maps,
  volumes, missing pages, loans and languages change between searches. One counts what Postgres
  reads when its estimates are stale.
- src/contrived.tests tries volumes that are hard to choose among.
- test/large.py runs the built program on a library of 300 volumes, on the largest maps and volumes
  that it accepts, on a volume of 125 long works, and on a long work in 500 volumes or translations.
  test/two_servers.py has two catalogers at work on two servers.
- The scripts in slow/ take minutes, so they're run by hand, as the top of slow/searches.py shows.
  They try long writes beside short ones, and the costliest searches, which take up to about 3
  seconds.

## Limits

NOTES.md gives the limits on maps, volumes and how often one address may search.

**A search's size** may be up to 4,000,000. A larger one gets 400 with the code `too_large`, and
needs a shorter passage or fewer texts. The size counts what has to be read in the passage's
chapters. In each edition, those run from the first to the last that has any position from the
passage's lowest to its highest.

| Each | Counts for |
|-|-|
| Stretch of the original, a named text or a candidate that's in or overlaps those chapters | 20, and its verses in them |
| Volume that has such a stretch, even if it's unavailable | 200, and 5 for each of its missing pages |
| Run in those chapters, in the editions of those volumes | 20, and its verses |
| Candidate, for each edition in which it has such a stretch | 1,000, and 1 for each of those volumes. Also 1 for every 20 of all those stretches, the cited verses and that edition's verses in those chapters |

A verse usually counts for 1. One with several positions counts for each, and in an edition other
than the cited one, a position that several cited verses share counts once for each of them. So all
of a work of 50,000 verses with 30 commentaries, in 500 volumes, comes to about 2,000,000.

A candidate with no stretch in those chapters counts for nothing, however many there are. Where a
candidate counts 1 for every 20, each cited verse is counted once, and the result is rounded down.
That work in 500 translations of a chapter each comes to about 3,600,000.

A search's time grows with its size. The very longest answers are over 400 MB, and take 1.5 GB of
memory to make.

**The size doesn't count finding what to read.** That goes through all of the work's maps, which
takes a second for each six million runs, and an index of its stretches, which takes under 0.1
seconds with two million. Asking by language also goes through the list of texts, and the other
texts' stretches in the passage's chapters. That takes under a second with a million of either.

**Thousands of entangled ties go by key alone.** Settling a tie doesn't make the suggested set
larger, unless so many hang on each other that they would take too long to settle one by one. The
volumes are then chosen by key alone, so the set may be larger, though it still has no tie and none
to spare. Whether that happens depends only on the search and the catalog.
