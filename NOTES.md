# Notes

## Open questions
- **How is a missing page tied to verses?** The spec doesn't say. Each stretch is cataloged with
  its pages, and one missing page takes its whole stretch out of use. A cataloger wins the rest
  back by recording shorter stretches, down to one for each page.
- **Is "a translation" any translation?** We take it to be one that the teacher names, as she names
  her commentaries.
- **What if only part of a verse can be had?** That happens where editions divide it differently.
  We list the verse as missing, and suggest no volume for the sake of that part.
- **May volumes share a position between them?** Say that an edition puts 1:6-7 at one position, and
  one of its volumes ends at 1:6 and the next begins at 1:7. Neither has the whole position, so we
  list both verses as `not_held`, even for a teacher who cites that edition. Likewise a verse with
  no position is `not_mapped`, even if a volume of her own edition lists it. Catalogers avoid both
  by giving each such verse a position of its own. The alternative is to choose volumes by their
  own verses, and not by positions.
- **Which forms of citation are needed?** We take chapters and verses in digits. Hebrew letters and
  folios such as 2a have to be turned into those by the client.
- **Should a corrected map be able to add verses to a volume?** If it adds a verse in the middle of
  a cataloged stretch, we take the volume to have that verse, though nobody has looked. If it adds
  one to the last chapter of a stretch that was given as whole chapters, we don't.
- **Who may do what?** We let anyone search and read the catalog, and only catalogers change it.

## Rules that must always hold
1. Every verse that I ask for is either covered or listed as missing, in the original and in each
   commentary and translation that I ask for. It's never both, and never left out.
2. My citation is only compared with a volume's through the recorded numbering maps. Equal numbers
   mean nothing, and a verse with no map is never guessed at.
3. I never carry a volume for nothing: none can be taken out of the suggested set without losing a
   verse.
4. I'm never sent to a volume that's unavailable, or to a verse that it doesn't contain or that's
   on a missing page.
5. I'm never told that a verse is missing if it has positions, and each of those is whole in some
   available volume.
6. Only catalogers change the catalog.
7. If I follow the references that I'm given, I read all of every verse that's listed as covered.
8. A saved map never skips or repeats a verse, and each saved stretch begins and ends in its map.

## Other rules
- Of volumes that are equally useful, the one whose key sorts first is suggested.
- Volumes may cover one verse between them, where their editions divide it.
- If two suggested volumes have the same verse, both give a reference to it.
- A volume has a position only if it has every verse that its edition puts there, even if the
  teacher cites that same edition.
- A verse that's listed in a damaged stretch is lost to that volume, even if another stretch lists
  it too, since it may run from one into the other.
- A reference gives the pages of its whole stretch.
- A citation with either end outside the map is refused, and never cut down to fit. A whole chapter
  means the verses that the map has for it.
- A map may begin at any chapter, at verse 0 or 1. A verse number that an edition skips is recorded
  as a run with no positions.
- A corrected map applies at once to the volumes that are already cataloged. It's refused if a
  stretch would begin or end outside it, or if a volume would have too many verses. A stretch that
  was given as whole chapters keeps the first and last verse that those had then.
- A volume follows one edition's numbering throughout, and each physical copy is its own volume.
- A new volume is available. Describing it afresh keeps its availability and missing pages, and
  otherwise the last description wins.
- Chapters and verses go up to 9,999, and pages and positions to 50,000. A title or a shelf mark has
  up to 300 characters.
- A map has up to 20,000 runs and 100,000 verses, where a verse counts once for each of its
  positions. A volume has up to 10,000 stretches, with 500,000 verses in those of any one work.
  Either has to fit in a body of 2 MB.
- A search names up to 30 texts besides the original, and one address may search 600 times a minute.
