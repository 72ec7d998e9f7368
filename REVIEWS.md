# Reviews

## 2027-01-07, at 37803eb

**Tried,** on the program as `stet run` starts it:

- 21,000 searches in 700 random libraries, against a model written for this review. They had split,
  shared, repeated and unmapped verses, copies, loans, missing pages, languages and avoided volumes.
  None had a wrong covered or missing verse, a wrong reason, an unreadable reference or a spare
  volume. One volume was suggested whenever one would do, and avoiding a useless one changed nothing.
- Odd queries and bodies, the edges of the limits, paging, a stranger, a withdrawn token, and a volume
  of 10,000 works.
- Up to 16 catalogers at once, on one volume and on many, and a restart during a search. Nothing was
  lost.

### Bugs

**1. A search within the size limit takes 21 seconds.** It takes an unusual catalog, but then anyone
can send it.

- Edition `plain` has 500 chapters of 100 verses, at positions 1-50000. Edition `coarse` puts 1:1 at
  1-2000, and then has chapters 2-481 of 100 verses each, at 2001-50000. `jps` and `kjv` translate
  into `en`. All the volumes are of `plain`, whose verses are given here by position.
- For each j from 1 to 1,400, volume `a0001` to `a1400` has position j in `jps`, and a stretch of
  1,400 - j verses of a commentary that no other volume has. Those stretches follow one another from
  position 2001 of `t0`, and go on at 2001 of the next text when one doesn't fit, up to `t20`.
- 1,500 copies, `b0000` to `b1499`, each have positions 1-1400 in `jps`. Volume `c` has 1401-2000 in
  `jps`, and 50000 in `kjv`.
- Search `edition=coarse&passage=1-481&translation=en`, with `t0` to `t20`.

It should be answered or refused as `too_large` within 10 seconds, as NOTES.md says of each search on
an idle server. It was answered after 20.7, 20.9 and 20.8 seconds. Twelve at once all got 504 after 30
seconds, though small searches were still answered at once. With all but one of the copies
unavailable, which leaves its size the same, it takes 0.9 seconds.

**2. Of two equally useful volumes, the one whose key sorts last is suggested.** A work has one verse,
and four volumes of the cited edition have it in these texts. Search for it with all six besides the
original.

| Volume | Texts |
|-|-|
| `a` | `original`, `rashi`, `ramban` |
| `b` | `original`, `sforno`, `onkelos` |
| `c` | `rashi`, `sforno`, `jps` |
| `d` | `ramban`, `onkelos`, `kjv` |

`c` and `d` are both needed, and either `a` or `b` adds the original. Those two are equally useful,
alone or beside the others, so by NOTES.md the answer is `a`, `c` and `d`. The program gave `b`, `c`
and `d`. With the contents of `a` and `b` swapped, it gave `b` again. The teacher still gets everything.

**3. A search that names 30 texts besides the original can be refused.** Send `with=original` and 30
other texts. NOTES.md allows "up to 30 texts besides the original", so it should get the answer that it
does without `with=original`. It got 400, "with: it may name up to 30 texts". So did `with=rashi` sent
31 times, which names one text. A repeated `translation` or `avoid` counts once.

### For the owner to decide

These follow README.md or NOTES.md, but could hurt a user. Each was seen.

- **An avoided volume is suggested with no warning** if only it has some verse, which is the open
  question in NOTES.md. She's then sent to it for more than that verse. In case 1 of the ticket on
  avoiding, with `n` unavailable, she gets `mg` alone and `is_complete`, though `r` has the original and
  Rashi. If she can't read `mg`, she has nothing.
- **She may be sent to an avoided volume for a translation that she's already carrying.** `folio` has
  1:10 in the original and 1:1-10 in `jps`. `light` has 1:1-9 in the original and 1:1-10 in `kjv`.
  Chapter 1 with `translation=en&avoid=folio` suggests both, and gives all of the English from `folio`.
  Nothing tells her that `light` has it too.
- **A saved list of volumes to avoid stops working** once one of them is removed from the catalog. Each
  search then gets 422, which doesn't say which key is at fault.
- **A verse that's on the shelf can be called missing** in four ways:
  - With page 300 missing from a stretch on pages 1-300, even its first verse is `missing_pages`.
  - A verse with no position is `not_mapped`, even if a volume of the cited edition has it.
  - If an edition prints 1:23 again as 1:25, and maps both to one position, a volume with 1:1-24
    doesn't supply it to another edition. It's `not_held`.
  - If a map's last verse of a chapter is corrected from 20 to 21, a volume that was cataloged with that
    whole chapter still ends at 20. Verse 21 is `not_held`, and the cataloger isn't told.
- **A malformed key or page range in a path gets 404,** as in `PUT /works/Exodus` or
  `PUT /volumes/mg/missing-pages/42-41`. A test expects that of the key, but README.md gives 400 for
  malformed input, and "it wasn't found" doesn't tell a cataloger what to mend.
