// Which of its edition's verses can be read in a volume, and on which pages.
import bitset { BitSet }
import json { Json }
import ./citation { Ref, Span, VerseRange }
import ./numbering { Numbering }
import ./tally

// Some verses of one text, in the volume's own numbering, and the pages that they're printed on.
pub data Stretch is Json { text: Text, verses: VerseRange, pages: Span }

// What a volume has of one work. `numbering` is its edition's. For a question about a position, it
// needs every verse that touches that position, and may leave out the rest.
pub data Holding { numbering: Frozen<Numbering>, stretches: List<Stretch>, missing_pages: BitSet }

pub data Volume {
  key: Text,
  title: Text,
  shelf_mark: Text,
  edition: Text,
  is_available: Bool,
  holding: Holding,
}

pub spec fn Stretch.lists(self, text: Str, at: Ref) -> Bool { @text == text and @verses.has(at) }

spec fn lacks_a_page(pages: Span, missing_pages: BitSet) -> Bool {
  any page in pages.first..=pages.last { missing_pages.has(page) }
}

// Whether a verse could be read if no page were missing.
pub spec fn Holding.lists(self, text: Str, at: Ref) -> Bool {
  any stretch in @stretches { stretch.lists(text, at) }
}

// A stretch doesn't say which of its pages a verse is on, so any missing page spoils all of it. A
// verse that runs on from one stretch into another needs both.
pub spec fn Holding.can_read(self, text: Str, at: Ref) -> Bool {
  @lists(text, at) and every stretch in @stretches {
    if stretch.lists(text, at) { not lacks_a_page(stretch.pages, @missing_pages) }
  }
}

// Whether the verse at an index of the numbering can be read.
pub spec fn Holding.has_verse(self, text: Str, w: Size) -> Bool {
  w < @numbering.verses.size and @can_read(text, @numbering.verses[w].at)
}

// Whether the numbering has a verse, and it can be read.
pub spec fn Holding.has(self, text: Str, at: Ref) -> Bool {
  @can_read(text, at) and any verse in @numbering.verses { verse.at == at }
}

pub fn is_damaged(pages: Span, missing_pages: BitSet) -> Bool {
  claim result == lacks_a_page(pages, missing_pages)

  missing_pages.first_from(pages.first) is some(page) and page <= pages.last
}

// Adds the numbers from `from` up to but not including `to`. BitSet.add_range makes no claims.
pub fn add_between(edit set: BitSet, from: Size, to: Size) {
  claim every n: Int { set.has(n) == ((old set).has(n) or from <= n < to) }

  for number in from..to { set.add(number) }
}

// Whether these are the indexes, in the numbering, of just the verses that can be read.
pub spec fn Holding.are_readable(self, text: Str, indexes: [Size]) -> Bool {
  tally.are_rising(indexes) and every w: Size { indexes.has(w) == @has_verse(text, w) }
}

pub fn Holding.readable_verses(self, text: Str) -> List<Size> {
  claim @are_readable(text, result)

  var listed = BitSet(), damaged = BitSet()
  for done, stretch in @stretches {
    invariant every i, verse in @numbering.verses {
      listed.has(i) == any earlier in @stretches[..done] { earlier.lists(text, verse.at) }
    }

    invariant every i, verse in @numbering.verses {
      damaged.has(i) == any earlier in @stretches[..done] {
        earlier.lists(text, verse.at) and lacks_a_page(earlier.pages, @missing_pages)
      }
    }

    invariant every w: Size {
      if listed.has(w) { w < @numbering.verses.size }
    }

    if stretch.text != text { continue }
    (from, to) = @numbering.locate(stretch.verses)
    add_between(edit listed, from, to)
    if is_damaged(stretch.pages, @missing_pages) { add_between(edit damaged, from, to) }
  }

  listed.remove_all(damaged)
  listed.list()
}

// Whether all of a reference's verses can be read, and are cataloged on the pages that it gives.
pub spec fn Holding.bears_out(self, reference: Stretch) -> Bool {
  numbering.has_ends_in(reference.verses, @numbering.verses) and every verse in @numbering.verses {
    if reference.verses.has(verse.at) {
      @can_read(reference.text, verse.at) and any stretch in @stretches {
        stretch.lists(reference.text, verse.at) and stretch.pages == reference.pages
      }
    }
  }
}

// Whether the references lead to a verse on every stretch of pages that has some of it.
pub spec fn Holding.is_reached(self, text: Str, at: Ref, references: [Stretch]) -> Bool {
  every stretch in @stretches {
    if stretch.lists(text, at) {
      any reference in references {
        reference.lists(text, at) and reference.pages == stretch.pages
      }
    }
  }
}

// Returns the parts of the volume's stretches to read for the verses at the wanted indexes.
pub fn Holding.references(self, text: Str, wanted: BitSet) -> List<Stretch> {
  proved require every w: Size {
    if wanted.has(w) { @has_verse(text, w) }
  }

  claim every reference in result {
    reference.text == text
      and @bears_out(reference)
      and @numbering.has_only(wanted, reference.verses)
  }

  claim every w, verse in @numbering.verses {
    if wanted.has(w) { @is_reached(text, verse.at, result) }
  }

  var references = List<Stretch>()
  for stretch in @stretches {
    invariant every reference in references {
      reference.text == text
        and @bears_out(reference)
        and @numbering.has_only(wanted, reference.verses)
    }

    if stretch.text != text { continue }
    ranges = @numbering.ranges_of(wanted, inside: stretch.verses)
    references.append(ranges.map(verses => Stretch { text, verses, pages: stretch.pages }))
  }

  references
}
