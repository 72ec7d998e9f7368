# Notes

## Open questions
- **How is a missing page tied to verses?** The spec doesn't say. Each stretch is cataloged with
  its pages, and one missing page takes its whole stretch out of use. A cataloger wins the rest
  back by recording shorter stretches, down to one for each page.
- **Is "a translation" any translation?** We take it to be one that the teacher names, as she names
  her commentaries.
- **What if only part of a verse can be had?** That happens where editions divide it differently.
  We list the verse as missing, and suggest no volume for the sake of that part.
- **Who may do what?** We let anyone search and read the catalog, and only catalogers change it.

## Rules that must always hold
1. Every verse that I ask for is either covered or listed as missing, in the original and in each
   commentary and translation that I ask for. It's never both, and never left out.
2. My citation is only compared with a volume's through the recorded numbering maps. Equal numbers
   mean nothing, and a verse with no map is never guessed at.
3. I never carry a volume for nothing: none can be taken out of the suggested set without losing a
   verse.
4. I'm never sent to a volume that's unavailable, or to a verse that it doesn't contain or that's
   on a missing page.
5. I'm never told that a verse is missing if the available volumes have all of it.
6. Only catalogers change the catalog.
