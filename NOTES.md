# Notes

## Rules that must always hold
1. Every verse that I ask for is either covered or listed as missing, in the original and in each
   commentary and translation that I ask for. It's never both, and never left out.
2. My citation is only compared with a volume's through the recorded numbering maps. Equal numbers
   mean nothing, and a verse with no map is never guessed at.
3. I never carry a volume for nothing: none can be taken out of the suggested set without losing a
   verse in the original, a named text or a language.
4. I'm never sent to a volume that's unavailable, or to a verse that it doesn't contain or that's
   on a missing page.
5. I'm never told that a mapped verse is missing if the maps show that the available volumes have
   all of it.
6. Anyone may read the catalog, and only catalogers change it.
7. If I follow the references that I'm given, I read all of every verse that's listed as covered.
8. A saved map never skips or repeats a verse, and each saved stretch begins and ends in its map.
9. A search is answered whole or refused, and never cut down to fit. Whether it's refused as too
   large depends only on the search and the catalog, and never on the clock or the load.
10. No verse is ever pieced together from two translations.
11. For each language that I ask for, every verse is either given in exactly one translation or
    listed as missing. It's never missing if the available volumes cover it in one candidate.
12. I'm sent to other volumes in place of the ones that I avoid, even if it takes more of them. I'm
    only sent to one that I avoid if I'd lose a verse without it, even with every available volume
    that I don't avoid.
13. What I avoid changes nothing in the catalog, or in any other search.
14. My write isn't refused just because another cataloger is working. The outcome is as if one of us
    had gone first, and searches are answered meanwhile.
15. Of volumes that are equally useful, I'm sent to the one whose key sorts first. Two are equally
    useful if either would complete the set that I'm given, with the rest of it unchanged, whatever
    else they have. Rule 12 comes first, if I avoid just one of them.
16. On an idle server, each search ends within 10 seconds, with its whole answer or as `too_large`,
    however many candidates there are, and whatever was cataloged or searched for just before.

## Other rules
- Settling a tie never makes the set larger, unless thousands of ties hang on each other and would
  take too long to settle one by one. The volumes are then chosen by key alone, with none to spare.
  That depends only on the search and the catalog.
- If avoided volumes are needed, they're chosen first, by how much they have of what the others
  lack. The others are then chosen by how much they have of the rest. Each time, ties go by
  rule 15, and if one would do, only the first such by key is suggested.
- An avoided volume is suggested, with no mark, where a verse would be lost without it. It gets its
  lines and references like any other, even for verses that another suggested volume has.
- A volume of the cited edition covers each cited verse that can be read in it, whatever else shares
  that verse's position. Its references give only cited verses.
- Volumes of one edition may supply a position between them, if each verse that the edition puts
  there can be read in one of them. Each gives references to its share, and the `covered` line names
  each.
- Volumes of different editions never share one position, since the maps don't say how their
  divisions of it match. They may supply different positions of one verse.
- A share that the suggested volumes of its edition don't complete earns no reference and no place
  in a `covered` line, unless it's a cited verse in the cited edition.
- If two suggested volumes have the same verse, both give a reference to it.
- A verse of which only part can be had is missing, and no volume is suggested for that part.
- A verse with no position is `not_mapped`, even in its own edition, since it may be a number that
  the edition skips.
- A missing page takes its whole stretch out of use, along with those verses where another stretch
  of that text in the volume lists them, since a verse may run from one into the other.
- The teacher names her commentaries, and cites in digits. She may name a translation too, or ask
  for any translation into a language.
- A language's candidates are its translations, apart from those that she names. It's a known
  language even if she names them all, or none of them is of this work.
- Each verse is given in the candidate of which the suggested volumes cover the most cited verses,
  of those in which they cover it, and then in the one whose key sorts first. References and
  `covered` lines are only for the verses that are given in a candidate.
- A volume is no more useful for having a verse in several candidates than in one.
- Within a volume, the candidates' references come last: by language in the order asked, then by
  the candidate's key.
- A text translates into one language at most, and the original into none. Describing a text afresh
  without a language, or with null, removes it. Languages match only if they're spelled alike, so
  `en` doesn't find `en-us`.
- A reference gives the pages of its whole stretch.
- A citation with either end outside the map is refused, and never cut down to fit. A whole chapter
  means the verses that the map has for it.
- A map may begin at any chapter, at verse 0 or 1. A verse number that an edition skips is recorded
  as a run with no positions.
- A stretch means everything from its first verse to its last, in the map as corrected. One that was
  given as whole chapters keeps the first and last verse that those had then.
- A corrected map applies at once to the volumes that are already cataloged. It's refused if a
  stretch would begin or end outside it, or if a volume would have too many verses.
- Changes to the catalog are saved one at a time, so a short one waits for the long ones ahead of
  it. One gets 503 if it takes 30 seconds once it's its turn, or has waited for 30 minutes. Issuing
  or withdrawing a token doesn't wait for them.
- A volume follows one edition's numbering throughout, and each physical copy is its own volume.
- A new volume is available. Describing it afresh keeps its availability and missing pages, and
  otherwise the last description wins.
- Chapters and verses go up to 9,999, and pages and positions to 50,000. A title or a shelf mark has
  up to 300 characters.
- A map has up to 20,000 runs and 100,000 verses, where a verse counts once for each of its
  positions. A volume has up to 10,000 stretches, with 500,000 verses in those of any one work.
  Either has to fit in a body of 2 MB.
- A search names up to 30 different texts besides the original, and up to three different
  languages. It avoids up to 20 different volumes, each of which has to be in the catalog, in any
  work. Repeats and `with=original` change nothing. One address may search 600 times a minute.
