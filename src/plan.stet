// Decides which volumes to suggest for a passage, and which of its verses they cover.
import ./holdings { Volume }
import ./passage { Passage }
import ./ranking
import ./stock { Stock, covers }
import ./supply { have_one_map_per_edition }

pub data Plan {
  is_chosen: List<Bool>,         // For each volume.
  is_covered: List<List<Bool>>,  // For each text, and each verse of the passage.
  stocks: List<Stock>,           // What the chosen volumes have of each text.
}

pub spec fn availability(volumes: [Volume]) -> [Bool] { volumes.map(volume => volume.is_available) }

// Whether each verse is said to be covered if the taken volumes have all of it, and only then.
pub spec fn is_coverage(
  is_covered: [List<Bool>],
  passage: Passage,
  texts: [Text],
  volumes: [Volume],
  is_taken: [Bool],
) -> Bool {
  is_covered.size == texts.size and every t, text in texts {
    stock.is_row(is_covered[t], passage, volumes, is_taken, text)
  }
}

pub spec fn Plan.is_for(self, passage: Passage, texts: [Text], volumes: [Volume]) -> Bool {
  @is_chosen.size == volumes.size
    and is_coverage(@is_covered, passage, texts, volumes, @is_chosen)
    and @stocks.size == texts.size
    and every t, text in texts { @stocks[t].is_of(passage, volumes, @is_chosen, text) }
}

// Whether leaving out one of the taken volumes loses a verse.
pub spec fn is_essential(
  i: Int,
  passage: Passage,
  texts: [Text],
  volumes: [Volume],
  is_taken: [Bool],
) -> Bool {
  0 <= i < is_taken.size and any text in texts {
    any verse in passage.verses {
      covers(volumes, is_taken, passage.edition, text, verse)
        and not covers(volumes, is_taken.with_item_at(i, false), passage.edition, text, verse)
    }
  }
}

// Begins with all of the available volumes, and puts back each that the others can do without.
pub fn make(passage: Passage, texts: [Text], volumes: [Volume]) -> Plan {
  proved require have_one_map_per_edition(volumes)
  claim result.is_for(passage, texts, volumes)

  // Taking all of the available volumes wouldn't cover any more.
  claim is_coverage(result.is_covered, passage, texts, volumes, availability(volumes))
  claim every i, volume in volumes {
    if result.is_chosen[i] {
      volume.is_available and is_essential(i, passage, texts, volumes, result.is_chosen)
    }
  }

  var is_chosen = volumes.map(volume => volume.is_available)
  var stocks = texts.map(text => Stock.of(passage, volumes, is_chosen, text))
  is_covered = stocks.map(of_text => of_text.covered(passage))
  for i in ranking.least_useful_first(passage, volumes, stocks, is_covered) {
    // One pass is enough, since a volume that's essential stays so as others go.
    if is_chosen[i] and not is_needed(i, volumes[i], passage, stocks, is_covered) {
      for edit of_text in stocks { of_text.remove(i, volumes[i], passage) }
      is_chosen[i] = false
    }
  }

  Plan { is_chosen, is_covered, stocks }
}

fn is_needed(
  i: Int,
  volume: Volume,
  passage: Passage,
  stocks: [Stock],
  is_covered: [List<Bool>],
) -> Bool {
  for t, of_text in stocks {
    if of_text.needs(i, volume, passage, is_covered[t]) { return true }
  }

  false
}
