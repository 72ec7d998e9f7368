// Says why a verse is missing, so that a teacher knows whether it's worth waiting for.
import bitset { BitSet }
import json { Json }
import ./coverage { Coverage, Unit }
import ./holdings { Holding }
import ./numbering { Verse }
import ./plan { Volume }

pub type Reason = not_mapped | unavailable | missing_pages | not_held
pub Reason is Json

// The reason to give for a verse that the available volumes don't cover.
pub spec fn reason_for(volumes: [Volume], text: Str, verse: Verse) -> Reason {
  if verse.positions is none { return :not_mapped }
  is_held = every position: Int {
    if verse.touches(position) {
      any volume in volumes { volume.holding.holds(text, position) }
    }
  }

  is_listed = every position: Int {
    if verse.touches(position) {
      any volume in volumes { volume.holding.lists_all_of(text, position) }
    }
  }

  if is_held { :unavailable } else if is_listed { :missing_pages } else { :not_held }
}

// What the library would have if every volume were available, and if no page were missing either.
pub type Prospects { if_available: Coverage, if_repaired: Coverage }

pub fn Prospects.of(volumes: [Volume], texts: [Text]) -> Prospects {
  claim every t, text in texts {
    every verse: Verse {
      result.why_missing(t, verse) == reason_for(volumes, text, verse)
    }
  }

  var if_available = Coverage {}, if_repaired = Coverage {}
  for done, volume in volumes {
    invariant every unit: Unit {
      if unit.text < texts.size {
        if_available.has(unit) == any earlier in volumes[..done] {
          earlier.holding.holds(texts[unit.text], unit.position)
        }
      }
    }

    invariant every unit: Unit {
      if unit.text < texts.size {
        (if_available.has(unit) or if_repaired.has(unit)) == any earlier in volumes[..done] {
          earlier.holding.lists_all_of(texts[unit.text], unit.position)
        }
      }
    }

    if_available.add_all(plan.coverage_of(volume.holding, texts))
    if not volume.holding.missing_pages.is_empty() {
      repaired = Holding { ..copy volume.holding, missing_pages: BitSet() }
      if_repaired.add_all(plan.coverage_of(repaired, texts))
    }
  }

  if_repaired.add_all(if_available)
  Prospects { if_available, if_repaired }
}

// This is for a verse that the available volumes don't cover.
pub fn Prospects.why_missing(self, text: Size, verse: Verse) -> Reason {
  if verse.positions is none { return :not_mapped }
  if @if_available.has_verse(text, verse) { return :unavailable }
  if @if_repaired.has_verse(text, verse) { :missing_pages } else { :not_held }
}
