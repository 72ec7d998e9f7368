# Reviews

## 2027-01-07, at 37803eb

**Tried,** on the program as `stet run` starts it:

- 21,000 searches in 700 random libraries, against a model written for this review. They had split,
  shared, repeated and unmapped verses, copies, loans, missing pages, languages and avoided volumes.
  None had a wrong covered or missing verse, a wrong reason, an unreadable reference or a spare
  volume. One volume was suggested whenever one would do, and avoiding a useless one changed nothing.
- Odd queries and bodies, the edges of the limits, paging, a stranger, a withdrawn token, and a volume
  of 10,000 works.
- Up to 16 catalogers at once, on one volume and on many, and a restart during a search. Nothing was
  lost.

### Bugs

**1. A search within the size limit takes 21 seconds.** It takes an unusual catalog, but then anyone
can send it.

- Edition `plain` has 500 chapters of 100 verses, at positions 1-50000. Edition `coarse` puts 1:1 at
  1-2000, and then has chapters 2-481 of 100 verses each, at 2001-50000. `jps` and `kjv` translate
  into `en`. All the volumes are of `plain`, whose verses are given here by position.
- For each j from 1 to 1,400, volume `a0001` to `a1400` has position j in `jps`, and a stretch of
  1,400 - j verses of a commentary that no other volume has. Those stretches follow one another from
  position 2001 of `t0`, and go on at 2001 of the next text when one doesn't fit, up to `t20`.
- 1,500 copies, `b0000` to `b1499`, each have positions 1-1400 in `jps`. Volume `c` has 1401-2000 in
  `jps`, and 50000 in `kjv`.
- Search `edition=coarse&passage=1-481&translation=en`, with `t0` to `t20`.

It should be answered or refused as `too_large` within 10 seconds, as NOTES.md says of each search on
an idle server. It was answered after 20.7, 20.9 and 20.8 seconds. Twelve at once all got 504 after 30
seconds, though small searches were still answered at once. With all but one of the copies
unavailable, which leaves its size the same, it takes 0.9 seconds.

**2. Of two equally useful volumes, the one whose key sorts last is suggested.** A work has one verse,
and four volumes of the cited edition have it in these texts. Search for it with all six besides the
original.

| Volume | Texts |
|-|-|
| `a` | `original`, `rashi`, `ramban` |
| `b` | `original`, `sforno`, `onkelos` |
| `c` | `rashi`, `sforno`, `jps` |
| `d` | `ramban`, `onkelos`, `kjv` |

`c` and `d` are both needed, and either `a` or `b` adds the original. Those two are equally useful,
alone or beside the others, so by NOTES.md the answer is `a`, `c` and `d`. The program gave `b`, `c`
and `d`. With the contents of `a` and `b` swapped, it gave `b` again. The teacher still gets everything.

**3. A search that names 30 texts besides the original can be refused.** Send `with=original` and 30
other texts. NOTES.md allows "up to 30 texts besides the original", so it should get the answer that it
does without `with=original`. It got 400, "with: it may name up to 30 texts". So did `with=rashi` sent
31 times, which names one text. A repeated `translation` or `avoid` counts once.

### For the owner to decide

These follow README.md or NOTES.md, but could hurt a user. Each was seen.

- **An avoided volume is suggested with no warning** if only it has some verse, which is the open
  question in NOTES.md. She's then sent to it for more than that verse. In case 1 of the ticket on
  avoiding, with `n` unavailable, she gets `mg` alone and `is_complete`, though `r` has the original and
  Rashi. If she can't read `mg`, she has nothing.
- **She may be sent to an avoided volume for a translation that she's already carrying.** `folio` has
  1:10 in the original and 1:1-10 in `jps`. `light` has 1:1-9 in the original and 1:1-10 in `kjv`.
  Chapter 1 with `translation=en&avoid=folio` suggests both, and gives all of the English from `folio`.
  Nothing tells her that `light` has it too.
- **A saved list of volumes to avoid stops working** once one of them is removed from the catalog. Each
  search then gets 422, which doesn't say which key is at fault.
- **A verse that's on the shelf can be called missing** in four ways:
  - With page 300 missing from a stretch on pages 1-300, even its first verse is `missing_pages`.
  - A verse with no position is `not_mapped`, even if a volume of the cited edition has it.
  - If an edition prints 1:23 again as 1:25, and maps both to one position, a volume with 1:1-24
    doesn't supply it to another edition. It's `not_held`.
  - If a map's last verse of a chapter is corrected from 20 to 21, a volume that was cataloged with that
    whole chapter still ends at 20. Verse 21 is `not_held`, and the cataloger isn't told.
- **A malformed key or page range in a path gets 404,** as in `PUT /works/Exodus` or
  `PUT /volumes/mg/missing-pages/42-41`. A test expects that of the key, but README.md gives 400 for
  malformed input, and "it wasn't found" doesn't tell a cataloger what to mend.

## 2027-01-08, at e457d4d

The code is the same as in the last review, so its bugs are still open. This one looked elsewhere.

**Tried,** on the program as `stet run` starts it:

- Long writes beside short ones, 1,700 maps and volumes saved up to 16 at a time, and a volume that
  quotes 400 works of 20,000 runs each.
- 20,000 searches in 500 random libraries, each with and without `avoid`, against a brute-force model.
  If one avoided volume would do, or one other beside the avoided ones, it was always the first such
  by key. No copy was preferred to one with an earlier key. Without `avoid`, 63 sets had one volume
  more than the smallest, and none had two more.
- Cutting the database's connections 40 times, during searches and while a volume moved back and forth
  between editions. Callers got a whole answer or 503, and never a mix of two descriptions.
- Upgrading a database from d11c371 with the old server still running, and a token issued on one
  server and withdrawn on the other.
- Large writes just after Postgres had sampled tiny tables, one search of 10,000 volumes repeated 88
  times, odd citations, repeated names and fields, and README.md's example. None went wrong.

A database that sorts by a language wasn't tried, since the development account may not create one.

### Bugs

**1. A map can't be corrected while another cataloger is adding small volumes.** It takes only those two
callers, and a map that's long or has much cataloged by it. Nothing is lost, and it's saved once the
other stops.

- Start from an empty catalog, with edition `e` and work `w`. Record a map of 20,000 runs, of one verse
  each: 500 chapters of 40 verses, at positions 1-20000.
- One cataloger keeps adding volumes of `e` under new keys, with half a second between them. Each has
  one stretch, which is chapter 3 of `w` in the original.
- The other sends the map again, with 500:40 moved to position 20001.

It should be saved, since it's within the limits and suits every volume, and NOTES.md gives no other
ground for refusing it. Alone it takes about 2 seconds. Beside the other cataloger, 6 of 10 tries got
503, "it can't be done now", after about 10 seconds each. All 145 volumes were saved. With the map sent
unchanged and 2 seconds between volumes, 1 of 3 tries got 503. A map of 10,000 runs was always saved.

Longer writes never got through:

| Write | Alone | Beside new volumes of one stretch, of its edition and one of its works |
|-|-|-|
| A map of 500 runs of 100 verses, under 200 volumes of 10,000 stretches of five verses | 4 s | One a second: 3 of 3 got 503, after 25 to 27 s |
| A volume with 1:1 of each of 200 works, whose maps have 20,000 runs each | 7 s | Two a second: 2 of 2 got 503, after 30 s |

Also, of 16 new volumes of 10,000 stretches that were sent at once, 5 got 503. Eight at once were all
saved.

### For the owner to decide

- **A stretch that's cataloged twice gives the same reference twice.** A volume lists chapter 20 twice
  and 20:3-5 once, all in the original on page 1. A search for 20:2-4 refers her to 20:2-4, 20:2-4 and
  20:3-4. The cataloger isn't told of the repeat.
- **Removing a work, text, edition or map that's in use doesn't say what uses it.** The 409 is "a link to
  another record doesn't allow this change", without the code `in_use` that the other 409s have. To find
  a text's volumes, a cataloger has to open each volume in turn.
