// Which positions of a work's common sequence can be read in a volume.
import bitset { BitSet }
import json { Json }
import ./citation { Ref, Span, VerseRange }
import ./numbering { Numbering, Verse }
import ./tally

// Some verses of one text, in the volume's own numbering, and the pages that they're printed on.
pub data Stretch is Json { text: Text, verses: VerseRange, pages: Span }

// What a volume has of one work. `numbering` is its edition's. For a question about a position, it
// needs every verse that touches that position, and may leave out the rest.
pub data Holding { numbering: Frozen<Numbering>, stretches: List<Stretch>, missing_pages: BitSet }

pub spec fn Stretch.lists(self, text: Str, at: Ref) -> Bool { @text == text and @verses.has(at) }

spec fn lacks_a_page(pages: Span, missing_pages: BitSet) -> Bool {
  any page in pages.first..=pages.last { missing_pages.has(page) }
}

// A stretch doesn't say which of its pages a verse is on, so any missing page spoils all of it. A
// verse that runs on from one stretch into another needs both.
pub spec fn Holding.can_read(self, text: Str, at: Ref) -> Bool {
  (any stretch in @stretches { stretch.lists(text, at) }) and every stretch in @stretches {
    if stretch.lists(text, at) { not lacks_a_page(stretch.pages, @missing_pages) }
  }
}

// Whether the verse at an index of the numbering can be read.
pub spec fn Holding.has_verse(self, text: Str, w: Size) -> Bool {
  w < @numbering.verses.size and @can_read(text, @numbering.verses[w].at)
}

// Whether the numbering has a verse, and it can be read.
pub spec fn Holding.has(self, text: Str, at: Ref) -> Bool {
  @can_read(text, at) and any verse in @numbering.verses { verse.at == at }
}

// If the edition divides a position among several verses, it takes all of them.
pub spec fn Holding.holds(self, text: Str, position: Int) -> Bool {
  (any verse in @numbering.verses { verse.touches(position) })
    and every verse in @numbering.verses {
      if verse.touches(position) { @can_read(text, verse.at) }
    }
}

// Whether the volume would hold a position if it had all of its pages.
pub spec fn Holding.lists_all_of(self, text: Str, position: Int) -> Bool {
  (any verse in @numbering.verses { verse.touches(position) })
    and every verse in @numbering.verses {
      if verse.touches(position) {
        any stretch in @stretches { stretch.lists(text, verse.at) }
      }
    }
}

pub fn is_damaged(pages: Span, missing_pages: BitSet) -> Bool {
  claim result == lacks_a_page(pages, missing_pages)

  missing_pages.first_from(pages.first) is some(page) and page <= pages.last
}

// Adds the numbers from `from` up to but not including `to`. BitSet.add_range makes no claims.
pub fn add_between(edit set: BitSet, from: Size, to: Size) {
  claim every n: Int { set.has(n) == ((old set).has(n) or from <= n < to) }

  for number in from..to { set.add(number) }
}

// Returns the indexes, in the numbering, of the verses that can be read.
pub fn Holding.readable_verses(self, text: Str) -> List<Size> {
  claim tally.are_rising(result) and every w: Size { result.has(w) == @has_verse(text, w) }

  var listed = BitSet(), damaged = BitSet()
  for done, stretch in @stretches {
    invariant every i, verse in @numbering.verses {
      listed.has(i) == any earlier in @stretches[..done] { earlier.lists(text, verse.at) }
    }

    invariant every i, verse in @numbering.verses {
      damaged.has(i) == any earlier in @stretches[..done] {
        earlier.lists(text, verse.at) and lacks_a_page(earlier.pages, @missing_pages)
      }
    }

    if stretch.text != text { continue }
    (from, to) = @numbering.locate(stretch.verses)
    add_between(edit listed, from, to)
    if is_damaged(stretch.pages, @missing_pages) { add_between(edit damaged, from, to) }
  }

  listed.remove_all(damaged)
  listed.list()
}

pub fn Holding.positions(self, text: Str) -> BitSet {
  claim every position: Int { result.has(position) == @holds(text, position) }

  // Most volumes have few of a search's texts, and the numbering may be far longer than a volume.
  readable = BitSet.of(@readable_verses(text))
  if readable.is_empty() { return BitSet() }

  var found = BitSet(), incomplete = BitSet()
  for i, verse in @numbering.verses {
    invariant every position: Int {
      found.has(position) == any j in 0..i { @numbering.verses[j].touches(position) }
    }

    invariant every position: Int {
      incomplete.has(position) == any j in 0..i {
        @numbering.verses[j].touches(position) and not readable.has(j)
      }
    }

    span = verse.positions else continue
    add_between(edit found, span.first, span.last + 1)
    if not readable.has(i) { add_between(edit incomplete, span.first, span.last + 1) }
  }

  found.remove_all(incomplete)
  found
}

// Whether all of a reference's verses can be read, and are cataloged on the pages that it gives.
pub spec fn Holding.bears_out(self, reference: Stretch) -> Bool {
  numbering.has_ends_in(reference.verses, @numbering.verses) and every verse in @numbering.verses {
    if reference.verses.has(verse.at) {
      @can_read(reference.text, verse.at) and any stretch in @stretches {
        stretch.lists(reference.text, verse.at) and stretch.pages == reference.pages
      }
    }
  }
}

// Whether the references lead to every verse that has some of a position, on every stretch of pages
// that has some of that verse.
pub spec fn Holding.is_reached(self, text: Str, position: Int, references: [Stretch]) -> Bool {
  every verse in @numbering.verses {
    every stretch in @stretches {
      if verse.touches(position) and stretch.lists(text, verse.at) {
        any reference in references {
          reference.lists(text, verse.at) and reference.pages == stretch.pages
        }
      }
    }
  }
}

// Whether each of a reference's verses has a wanted position that the volume holds.
pub spec fn Holding.has_only_wanted(self, reference: Stretch, wanted: BitSet) -> Bool {
  every verse in @numbering.verses {
    if reference.verses.has(verse.at) {
      any position: Int {
        verse.touches(position) and wanted.has(position) and @holds(reference.text, position)
      }
    }
  }
}

// Returns the parts of the volume's stretches to read for those wanted positions that it holds.
pub fn Holding.references(self, text: Str, wanted: BitSet) -> List<Stretch> {
  claim every reference in result {
    reference.text == text and @bears_out(reference) and @has_only_wanted(reference, wanted)
  }

  claim every position: Int {
    if wanted.has(position) and @holds(text, position) { @is_reached(text, position, result) }
  }

  var supplied = @positions(text)
  supplied.retain_all(wanted)

  var references = List<Stretch>()
  for done, stretch in @stretches {
    invariant every reference in references {
      reference.text == text and @bears_out(reference) and @has_only_wanted(reference, wanted)
    }

    invariant every verse in @numbering.verses {
      every earlier in @stretches[..done] {
        if verse.touches_any(supplied) and earlier.lists(text, verse.at) {
          any reference in references {
            reference.lists(text, verse.at) and reference.pages == earlier.pages
          }
        }
      }
    }

    if stretch.text != text { continue }
    ranges = @numbering.ranges_touching(supplied, inside: stretch.verses)
    references.append(ranges.map(verses => Stretch { text, verses, pages: stretch.pages }))
  }

  references
}
