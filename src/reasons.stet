// Says why a verse is missing, so that a teacher knows whether it's worth waiting for.
import bitset { BitSet }
import json { Json }
import ./coverage { Coverage }
import ./holdings { Holding }
import ./numbering { Verse }
import ./plan { Volume }

pub type Reason = not_mapped | unavailable | missing_pages | not_held
pub Reason is Json

// What the library would have if every volume were available, and if no page were missing either.
pub type Prospects { if_available: Coverage, if_repaired: Coverage }

pub fn Prospects.of(volumes: [Volume], texts: [Text]) -> Prospects {
  var if_available = Coverage {}, if_repaired = Coverage {}
  for volume in volumes {
    if_available.add_all(plan.coverage_of(volume.holding, texts))
    if not volume.holding.missing_pages.is_empty() {
      repaired = Holding { ..copy volume.holding, missing_pages: BitSet() }
      if_repaired.add_all(plan.coverage_of(repaired, texts))
    }
  }

  if_repaired.add_all(if_available)
  Prospects { if_available, if_repaired }
}

// This is for a verse that the available volumes don't cover.
pub fn Prospects.why_missing(self, text: Size, verse: Verse) -> Reason {
  if verse.positions is none { return :not_mapped }
  if @if_available.has_verse(text, verse) { return :unavailable }
  if @if_repaired.has_verse(text, verse) { :missing_pages } else { :not_held }
}
