// A search loads only a window on each volume. This says plainly what that has to have in it, and
// proves that it's enough. The server never runs it: a test checks that search_rows.stet's
// statements load exactly this.
import ./citation { Span }
import ./holdings { Holding, Stretch }
import ./numbering { Verse }

pub data Window { verses: List<Verse>, stretches: List<Stretch> }

// Returns the chapters from the first to the last that has any of these positions.
fn chapters_with(positions: Span, verses: [Verse]) -> Span? {
  claim every verse in verses {
    every position: Int {
      if positions.has(position) and verse.touches(position) {
        result is some(chapters) and chapters.has(verse.at.chapter)
      }
    }
  }

  near = verses.filter(
    verse => verse.positions is some(span)
      and span.first <= positions.last
      and span.last >= positions.first
  )
  chapters = near.map(verse => verse.at.chapter)
  Span { first: try chapters.min(), last: try chapters.max() }
}

// Returns none if the volume needn't be loaded at all.
pub fn Window.on(whole: Holding, passage: [Verse], texts: [Text]) -> Window? {
  claim if result is some(window) { window.is_part_of(whole, texts) }
  claim every verse in whole.numbering.verses {
    every position: Int {
      if is_in(passage, position) and verse.touches(position) {
        if result is some(window) {
          window.verses.has(verse)
        } else {
          every stretch in whole.stretches {
            not (texts.has(stretch.text) and stretch.verses.has(verse.at))
          }
        }
      }
    }
  }

  chapters = try chapters_with(try numbering.extent_of(passage), whole.numbering.verses)
  verses = whole.numbering.verses.filter(verse => chapters.has(verse.at.chapter))
  stretches = whole.stretches.filter(stretch => {
    texts.has(stretch.text)
      and stretch.verses.first.chapter <= chapters.last
      and stretch.verses.last.chapter >= chapters.first
  })

  if stretches.is_empty() { none } else { Window { verses, stretches } }
}

spec fn is_in(passage: [Verse], position: Int) -> Bool {
  any verse in passage { verse.touches(position) }
}

// Whether it's an unbroken part of the volume's map, with each stretch that lists one of its
// verses.
spec fn Window.is_part_of(self, whole: Holding, texts: [Text]) -> Bool {
  (every verse in @verses { whole.numbering.verses.has(verse) })
    and (every stretch in @stretches { whole.stretches.has(stretch) })
    and (every verse in @verses {
      every stretch in whole.stretches {
        if texts.has(stretch.text) and stretch.verses.has(verse.at) { @stretches.has(stretch) }
      }
    })
    and every verse in whole.numbering.verses {
      if (any other in @verses { other.at <= verse.at })
          and any other in @verses { verse.at <= other.at } {
        @verses.has(verse)
      }
    }
}

// A volume that isn't loaded has none of the passage, even on its missing pages.
pub proof fn nothing_is_overlooked(
  whole: Holding,
  passage: [Verse],
  texts: [Text],
  text: Text,
  position: Int,
) {
  require Window.on(whole, passage, texts) is none, texts.has(text), is_in(passage, position)
  claim every verse in whole.numbering.verses {
    if verse.touches(position) { not whole.lists(text, verse.at) }
  }
}

// What's proved of a volume as it's loaded is true of the whole volume.
pub proof fn is_enough(
  loaded: Holding,
  whole: Holding,
  passage: [Verse],
  texts: [Text],
  references: [Stretch],
) {
  require Window.on(whole, passage, texts) is some(window)
    and loaded.numbering.verses == window.verses
    and loaded.stretches == window.stretches
  require identical(loaded.missing_pages, whole.missing_pages)

  // The two have the same verses at each of the passage's positions, and agree about those.
  claim every verse in loaded.numbering.verses { whole.numbering.verses.has(verse) }
  claim every verse in whole.numbering.verses {
    every position: Int {
      if is_in(passage, position) and verse.touches(position) { loaded.numbering.verses.has(verse) }
    }
  }

  claim every text in texts {
    every verse in loaded.numbering.verses {
      loaded.lists(text, verse.at) == whole.lists(text, verse.at)
        and loaded.can_read(text, verse.at) == whole.can_read(text, verse.at)
        and loaded.is_reached(text, verse.at, references)
          == whole.is_reached(text, verse.at, references)
    }
  }

  claim every reference in references {
    if texts.has(reference.text) and loaded.bears_out(reference) { whole.bears_out(reference) }
  }

  if Window.on(whole, passage, texts) is some(window) {
    prove window.is_part_of(whole, texts)
    prove every text in texts {
      every verse in loaded.numbering.verses {
        (any stretch in loaded.stretches { stretch.lists(text, verse.at) })
          == any stretch in whole.stretches { stretch.lists(text, verse.at) }
      }
    }

    prove every text in texts {
      every verse in loaded.numbering.verses {
        loaded.can_read(text, verse.at) == whole.can_read(text, verse.at)
      }
    }

    prove every verse in whole.numbering.verses {
      every position: Int {
        if is_in(passage, position) and verse.touches(position) {
          loaded.numbering.verses.has(verse)
        }
      }
    }

    prove every reference in references {
      if numbering.has_ends_in(reference.verses, loaded.numbering.verses) {
        every verse in whole.numbering.verses {
          if reference.verses.has(verse.at) { loaded.numbering.verses.has(verse) }
        }
      }
    }
  }
}
