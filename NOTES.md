# Notes

## Rules that must always hold
1. Every verse that I ask for is either covered or listed as missing, in the original and in each
   text and language that I ask for. It's never both, and never left out. A mapped verse is never
   missing if the maps show that the available volumes have all of it, in its text or in one of its
   language's candidates.
2. A verse that's covered in a language is given in exactly one translation, and is never pieced
   together from two.
3. My citation is only compared with a volume's through the recorded numbering maps. Equal numbers
   mean nothing, and a verse with no map is never guessed at.
4. I never carry a volume for nothing: none can be taken out of the suggested set without losing a
   verse in the original, a named text or a language.
5. If I follow my references, I read all of every verse that's listed as covered. They never send me
   to a volume that's unavailable, or to a verse that it doesn't contain or that's on a missing
   page.
6. I'm sent to other volumes in place of the ones that I avoid, even if it takes more of them. I'm
   only sent to one that I avoid if I'd lose a verse without it, even with every available volume
   that I don't avoid. What I avoid changes nothing in the catalog, or in any other search.
7. Of volumes that are equally useful, I'm sent to the one whose key sorts first. Two are equally
   useful if either would complete the set that I'm given, with the rest of it unchanged, whatever
   else they have. Rule 6 comes first, if I avoid just one of them.
8. A search is answered whole or refused, and never cut down to fit. Whether it's `too_large`
   depends only on the search and the catalog, and never on the clock or the load. On an idle server
   it ends within 10 seconds either way, however many candidates there are, and whatever was
   cataloged or searched for just before.
9. Anyone may read the catalog, and only catalogers change it.
10. A saved map never skips or repeats a verse, and each saved stretch begins and ends in its map.
11. My write isn't refused just because another cataloger is working. The outcome is as if one of us
    had gone first, and searches are answered meanwhile.

## Other rules

### Searching
- A citation with either end outside the map is refused. A whole chapter means the verses that the
  map has for it.
- If avoided volumes are needed, they're chosen first, by how much they have of what the others
  lack. The others are then chosen by how much they have of the rest. Each time, if one would do,
  only the first such by key is suggested.
- A volume is no more useful for having a verse in several candidates than in one.
- If two suggested volumes have the same verse, both give a reference to it.
- A volume of the cited edition refers only to cited verses, whatever else shares their positions.
- Within a volume, the candidates' references go by language in the order asked, and then by the
  candidate's key.
- Languages match only if they're spelled alike, so `en` doesn't find `en-us`. A language is known
  even if the search names all of its translations, or none of them is of this work.
- Repeats in a query and `with=original` change nothing, and don't count toward its limits.
- One address may search 600 times a minute.

### Cataloging
- A map may begin at any chapter, at verse 0 or 1. A verse number that an edition skips is recorded
  as a run with no positions.
- A stretch means everything from its first verse to its last, in the map as corrected. One that was
  given as whole chapters keeps the first and last verse that those had then.
- A corrected map applies at once to the volumes that are already cataloged. It's refused if a
  stretch would begin or end outside it, or if a volume would have too many verses.
- A new volume is available. Describing it afresh keeps its availability and missing pages, and
  otherwise the last description wins.
- A change gets 503 if it takes 30 seconds once it's its turn, or has waited for 30 minutes. Issuing
  or withdrawing a token doesn't wait for a turn.
- Chapters and verses go up to 9,999, and pages and positions to 50,000. A title or a shelf mark has
  up to 300 characters.
- A map has up to 20,000 runs and 100,000 verses, where a verse counts once for each of its
  positions. A volume has up to 10,000 stretches, with 500,000 verses in those of any one work.
  Either has to fit in a body of 2 MB.
