// Which verses of a passage some volumes cover for one wish. Each candidate has a stock of its own,
// so parts of a verse in different candidates never add up.
import ./holdings { Volume }
import ./passage { Passage }
import ./stock { Stock, covers }
import ./supply { have_one_map_per_edition }
import ./wishes { Wish, is_given, meets }

pub type Pool {
  pub readonly passage: read Passage,
  pub readonly volumes: [Volume],
  pub readonly is_taken: List<Bool>,
  pub readonly wish: read Wish,
  pub readonly stocks: List<Stock>,  // For each candidate.
  pub readonly is_covered: List<List<Bool>>,  // For each candidate, and each verse.
  counts: List<u32>,  // For each verse, how many candidates it's covered in.
}
  claim @is_taken.size == @volumes.size
  claim @stocks.size == @wish.candidates.size and @is_covered.size == @stocks.size
  claim every c, text in @wish.candidates {
    @stocks[c].is_of(@passage, @volumes, @is_taken, text) and @stocks[c].is_coverage(@is_covered[c])
  }
  claim @counts.size == @passage.verses.size and are_counts(@counts, @is_covered)

spec fn rows_with(v: Int, rows: [List<Bool>]) -> Int { rows.count(row => row.get(v) == true) }

spec fn are_counts(counts: [u32], rows: [List<Bool>]) -> Bool {
  every v, count in counts { count == rows_with(v, rows) }
}

pub spec fn Pool.is_of(
  self,
  passage: Passage,
  volumes: [Volume],
  is_taken: [Bool],
  wish: Wish,
) -> Bool {
  identical(@passage, passage)
    and identical(@volumes, volumes)
    and @is_taken == is_taken
    and @wish == wish
}

pub fn Pool.of(passage: Passage, volumes: [Volume], is_taken: [Bool], wish: Wish) -> Pool {
  proved require is_taken.size == volumes.size and have_one_map_per_edition(volumes)
  claim result.is_of(passage, volumes, is_taken, wish)

  stocks = wish.candidates.map(text => Stock.of(passage, volumes, is_taken, text))
  is_covered = stocks.map(of_text => of_text.covered())
  counts = count_rows(passage.verses.size, is_covered)
  Pool { passage, volumes, is_taken, wish, stocks, is_covered, counts }
}

fn count_rows(size: Size, rows: [List<Bool>]) -> List<u32> {
  proved require every row in rows { row.size == size }
  claim result.size == size and are_counts(result, rows)

  var counts = List.filled(size, u32(0))
  for row in rows {
    for v, is_covered in row {
      if is_covered { counts[v] += 1 }
    }
  }

  counts
}

// Returns whether each verse of the passage is covered in any candidate.
pub fn Pool.covered(self) -> List<Bool> {
  claim result.size == @passage.verses.size and every v, verse in @passage.verses {
    result[v] == meets(@volumes, @is_taken, @passage.edition, @wish, verse)
  }

  @counts.map(count => count > 0)
}

// Whether some verse wouldn't be covered in any candidate without the volume at an index.
pub fn Pool.needs(self, i: Size) -> Bool {
  proved require i < @volumes.size and @is_taken[i]
  claim result == any verse in @passage.verses {
    meets(@volumes, @is_taken, @passage.edition, @wish, verse)
      and not meets(@volumes, @is_taken.with_item_at(i, false), @passage.edition, @wish, verse)
  }

  var losses = Map<Size, Int>()  // For each verse, how many candidates would lose it.
  for c, of_text in @stocks {
    for v in of_text.lost_without(i, @is_covered[c]) {
      losses.increment(v)
      if losses[v] == @counts[v] { return true }
    }
  }

  false
}

pub spec fn Pool.is_without(self, i: Size, before: Pool) -> Bool {
  i < before.is_taken.size
    and @is_of(before.passage, before.volumes, before.is_taken.with_item_at(i, false), before.wish)
}

pub fn Pool.remove(edit self, i: Size) {
  proved require i < @volumes.size and @is_taken[i]
  claim @is_without(i, old self)

  for c in 0..@stocks.size {
    for v in @stocks[c].lost_without(i, @is_covered[c]) {
      @is_covered[c][v] = false
      @counts[v] -= 1
    }

    @stocks[c].remove(i)
  }

  @is_taken[i] = false
}

// Whether this has, for each verse, the index of the candidate that it's given in, if any.
pub spec fn Pool.are_given(self, given: [Size?]) -> Bool {
  given.size == @passage.verses.size and every v, verse in @passage.verses {
    (given[v] is not none) == meets(@volumes, @is_taken, @passage.edition, @wish, verse)
      and (if given[v] is some(c) { c < @wish.candidates.size })
      and every c, text in @wish.candidates {
        (given[v] == c) == is_given(@volumes, @is_taken, @passage, @wish, text, verse)
      }
  }
}

pub fn Pool.given(self) -> List<Size?> {
  claim @are_given(result)

  totals = @is_covered.map(row => row.count(is_covered => is_covered))
  List.filled_by(@passage.verses.size, v => if @counts[v] == 0 {
    none
  } else {
    best_with(v, @is_covered, totals)
  })
}

// Of the rows that have a verse, returns the index of the first with the highest total.
fn best_with(v: Size, rows: [List<Bool>], totals: [Int]) -> Size? {
  proved require totals.size == rows.size and every row in rows { v < row.size }
  claim if result is some(best) {
    best < rows.size and rows[best][v] and every c, row in rows {
      if row[v] {
        totals[c] < totals[best] or (totals[c] == totals[best] and best <= c)
      }
    }
  } else {
    every row in rows { not row[v] }
  }

  var best: Size? = none
  for c, row in rows {
    if not row[v] or (best is some(earlier) and totals[earlier] >= totals[c]) { continue }
    best = c
  }

  best
}
