// Decides which volumes to suggest for a passage, and which of its verses they cover.
import ./holdings { Volume }
import ./passage { Passage }
import ./ranking
import ./stock { Stock, covers }
import ./supply { have_one_map_per_edition }

pub data Plan {
  is_chosen: List<Bool>,         // For each volume.
  is_covered: List<List<Bool>>,  // For each text, and each verse of the passage.
  stocks: List<Stock>,           // What the chosen volumes have of each text.
}

pub spec fn availability(volumes: [Volume]) -> [Bool] { volumes.map(volume => volume.is_available) }

// Whether each verse is said to be covered if the taken volumes have all of it, and only then.
pub spec fn is_coverage(
  is_covered: [List<Bool>],
  passage: Passage,
  texts: [Text],
  volumes: [Volume],
  is_taken: [Bool],
) -> Bool {
  is_covered.size == texts.size and every t, text in texts {
    is_covered[t].size == passage.verses.size and every v, verse in passage.verses {
      is_covered[t][v] == covers(volumes, is_taken, passage.edition, text, verse)
    }
  }
}

pub spec fn Plan.is_for(self, passage: Passage, texts: [Text], volumes: [Volume]) -> Bool {
  @is_chosen.size == volumes.size
    and is_coverage(@is_covered, passage, texts, volumes, @is_chosen)
    and are_stocks(@stocks, passage, texts, volumes, @is_chosen)
}

spec fn are_stocks(
  stocks: [Stock],
  passage: Passage,
  texts: [Text],
  volumes: [Volume],
  is_taken: [Bool],
) -> Bool {
  stocks.size == texts.size
    and every t, text in texts { stocks[t].is_of(passage, volumes, is_taken, text) }
}

// Whether leaving out one of the taken volumes loses a verse.
pub spec fn is_essential(
  i: Int,
  passage: Passage,
  texts: [Text],
  volumes: [Volume],
  is_taken: [Bool],
) -> Bool {
  0 <= i < is_taken.size and any text in texts {
    any verse in passage.verses {
      covers(volumes, is_taken, passage.edition, text, verse)
        and not covers(volumes, is_taken.with_item_at(i, false), passage.edition, text, verse)
    }
  }
}

// Begins with all of the available volumes, and puts back each that the others can do without.
pub fn make(passage: Passage, texts: [Text], volumes: [Volume]) -> Plan {
  proved require have_one_map_per_edition(volumes)
  claim result.is_for(passage, texts, volumes)

  // Taking all of the available volumes wouldn't cover any more.
  claim is_coverage(result.is_covered, passage, texts, volumes, availability(volumes))
  claim every i, volume in volumes {
    if result.is_chosen[i] {
      volume.is_available and is_essential(i, passage, texts, volumes, result.is_chosen)
    }
  }

  var is_chosen = volumes.map(volume => volume.is_available)
  var stocks = texts.map(text => Stock.of(passage, volumes, is_chosen, text))
  is_covered = stocks.map(of_text => of_text.covered())
  order = ranking.least_useful_first(passage, volumes, stocks, is_covered)
  for done, i in order {
    invariant is_chosen.size == volumes.size
      and are_stocks(stocks, passage, texts, volumes, is_chosen)
    invariant is_coverage(is_covered, passage, texts, volumes, is_chosen)
    invariant every j, volume in volumes {
      if is_chosen[j] { volume.is_available }
    }

    // One pass is enough, since a volume that's essential stays so as others go.
    invariant every j in order[..done] {
      if is_chosen[j] { is_essential(j, passage, texts, volumes, is_chosen) }
    }

    if is_chosen[i] and not is_needed(i, stocks, is_covered) {
      proof can_go(i, passage, texts, volumes, is_chosen, is_covered)
      put_back(i, edit stocks)
      is_chosen[i] = false
    }
  }

  Plan { is_chosen, is_covered, stocks }
}

fn is_needed(i: Size, stocks: [Stock], is_covered: [List<Bool>]) -> Bool {
  proved require is_covered.size == stocks.size and every t, of_text in stocks {
    i < of_text.supply.volumes.size
      and of_text.supply.is_taken[i]
      and of_text.is_coverage(is_covered[t])
  }

  claim result == any of_text in stocks {
    any verse in of_text.passage.verses { of_text.loses(i, verse) }
  }

  for t, of_text in stocks {
    if not of_text.lost_without(i, is_covered[t]).is_empty() { return true }
  }

  false
}

fn put_back(i: Size, edit stocks: List<Stock>) {
  proved require every of_text in stocks {
    i < of_text.supply.volumes.size and of_text.supply.is_taken[i]
  }

  claim stocks.size == (old stocks).size
    and every t, before in old stocks { stocks[t].is_without(i, before) }

  for t in 0..stocks.size {
    invariant stocks.size == (old stocks).size and every u, before in old stocks {
      if u < t { stocks[u].is_without(i, before) } else { identical(stocks[u], before) }
    }

    stocks[t].remove(i)
  }
}

// Leaving out a volume that isn't essential keeps what's covered, and the others stay essential.
proof fn can_go(
  i: Size,
  passage: Passage,
  texts: [Text],
  volumes: [Volume],
  is_taken: [Bool],
  is_covered: [List<Bool>],
) {
  require i < volumes.size, is_taken.size == volumes.size
  require is_coverage(is_covered, passage, texts, volumes, is_taken)
  require not is_essential(i, passage, texts, volumes, is_taken)
  claim is_coverage(is_covered, passage, texts, volumes, is_taken.with_item_at(i, false))
  claim every j in 0..volumes.size {
    if is_essential(j, passage, texts, volumes, is_taken) {
      is_essential(j, passage, texts, volumes, is_taken.with_item_at(i, false))
    }
  }

  spec rest = is_taken.with_item_at(i, false)
  prove every text in texts {
    every verse in passage.verses {
      covers(volumes, rest, passage.edition, text, verse)
        == covers(volumes, is_taken, passage.edition, text, verse)
    }
  } by {
    stock.more_volumes_lose_nothing(volumes, rest, is_taken, passage.edition, text, verse)
  }
}
