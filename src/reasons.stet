// Says why a verse is missing, so that a teacher knows whether it's worth waiting for.
import bitset { BitSet }
import json { Json }
import ./citation { Ref }
import ./holdings { Holding, Volume }
import ./numbering { Verse }
import ./passage { Passage }
import ./position_supply { have_one_map_per_edition }
import ./text_cover { TextCover }
import ./wishes { Wish, meets }

pub type Reason = not_mapped | unavailable | missing_pages | not_held
pub Reason is Json

// The reason to give for a verse that the available volumes don't cover.
pub spec fn reason_for(volumes: [Volume], cited: Str, wish: Wish, verse: Verse) -> Reason {
  if verse.positions is none { return :not_mapped }
  all = volumes.map(_ => true)
  if meets(volumes, all, cited, wish, verse) { return :unavailable }
  if meets(volumes.map(with_every_page), all, cited, wish, verse) {
    :missing_pages
  } else {
    :not_held
  }
}

pub fn with_every_page(volume: Volume) -> Volume {
  claim result.edition == volume.edition
    and result.holding.numbering.verses == volume.holding.numbering.verses
  claim every text: Text {
    every at: Ref {
      result.holding.can_read(text, at) == volume.holding.lists(text, at)
    }
  }

  Volume { ..copy volume, holding: Holding { ..copy volume.holding, missing_pages: BitSet() } }
}

// Returns the reason to give for each verse, if the available volumes don't cover it.
pub fn for_each_verse(
  passage: Passage,
  volumes: [Volume],
  repaired: [Volume],
  wish: Wish,
) -> List<Reason> {
  proved require have_one_map_per_edition(volumes)
    and identical(repaired, volumes.map(with_every_page))
  claim result.size == passage.verses.size and every v, verse in passage.verses {
    result[v] == reason_for(volumes, passage.edition, wish, verse)
  }

  if_available = covered_by_all(passage, volumes, wish)
  if_repaired = covered_by_all(passage, repaired, wish)
  List.filled_by(passage.verses.size, v => {
    if passage.verses[v].positions is none { return Reason.not_mapped }
    if if_available[v] { :unavailable } else if if_repaired[v] { :missing_pages } else { :not_held }
  })
}

// A WishCover would hold every candidate's TextCover at once, on top of the plan's.
fn covered_by_all(passage: Passage, volumes: [Volume], wish: Wish) -> List<Bool> {
  proved require have_one_map_per_edition(volumes)
  claim result.size == passage.verses.size and every v, verse in passage.verses {
    result[v] == meets(volumes, volumes.map(_ => true), passage.edition, wish, verse)
  }

  all = volumes.map(_ => true)
  var is_covered = List.filled(passage.verses.size, false)
  for text in wish.candidates {
    row = TextCover.of(passage, volumes, all, text).covered()
    is_covered = List.filled_by(row.size, v => is_covered[v] or row[v])
  }

  is_covered
}
