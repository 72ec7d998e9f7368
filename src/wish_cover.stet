// Which verses of a passage some volumes cover for one wish. Each candidate has a TextCover of its
// own, so parts of a verse in different candidates never add up.
import ./holdings { Volume }
import ./numbering { Verse }
import ./passage { Passage }
import ./position_supply { have_one_map_per_edition }
import ./tally { are_rising }
import ./text_cover { TextCover, covers }
import ./wishes { Wish, count_covered, is_given, meets }

pub type WishCover {
  pub readonly passage: read Passage,
  pub readonly volumes: [Volume],
  pub readonly is_taken: List<Bool>,
  pub readonly wish: read Wish,
  pub readonly text_covers: List<TextCover>,  // For each candidate.
  pub readonly is_covered: List<List<Bool>>,  // For each candidate, and each verse.
  counts: List<u32>,  // For each verse, how many candidates it's covered in.
}
  claim @is_taken.size == @volumes.size and have_one_map_per_edition(@volumes)
  claim @text_covers.size == @wish.candidates.size and @is_covered.size == @text_covers.size
  claim every c, text in @wish.candidates {
    @text_covers[c].is_of(@passage, @volumes, @is_taken, text)
      and @text_covers[c].is_coverage(@is_covered[c])
  }
  claim @counts.size == @passage.verses.size and are_counts(@counts, @is_covered)

spec fn rows_with(v: Int, rows: [List<Bool>]) -> Int { rows.count(row => row.get(v) == true) }

spec fn are_counts(counts: [u32], rows: [List<Bool>]) -> Bool {
  every v, count in counts { count == rows_with(v, rows) }
}

pub spec fn WishCover.is_of(
  self,
  passage: Passage,
  volumes: [Volume],
  is_taken: [Bool],
  wish: Wish,
) -> Bool {
  identical(@passage, passage)
    and identical(@volumes, volumes)
    and @is_taken == is_taken
    and @wish == wish
}

pub fn WishCover.of(
  passage: Passage,
  volumes: [Volume],
  is_taken: [Bool],
  wish: Wish,
) -> WishCover {
  proved require is_taken.size == volumes.size and have_one_map_per_edition(volumes)
  claim result.is_of(passage, volumes, is_taken, wish)

  text_covers = wish.candidates.map(text => TextCover.of(passage, volumes, is_taken, text))
  is_covered = text_covers.map(of_text => of_text.covered())
  counts = count_rows(passage.verses.size, is_covered)
  WishCover { passage, volumes, is_taken, wish, text_covers, is_covered, counts }
}

fn count_rows(size: Size, rows: [List<Bool>]) -> List<u32> {
  proved require every row in rows { row.size == size }
  claim result.size == size and are_counts(result, rows)

  var counts = List.filled(size, u32(0))
  for row in rows {
    for v, is_covered in row {
      if is_covered { counts[v] += 1 }
    }
  }

  counts
}

// Returns whether each verse of the passage is covered in any candidate.
pub fn WishCover.covered(self) -> List<Bool> {
  claim result.size == @passage.verses.size and every v, verse in @passage.verses {
    result[v] == meets(@volumes, @is_taken, @passage.edition, @wish, verse)
  }

  @counts.map(count => count > 0)
}

// Whether some verse wouldn't be covered in any candidate without the volume at an index.
pub fn WishCover.needs(self, i: Size) -> Bool {
  proved require i < @volumes.size and @is_taken[i]
  claim result == any verse in @passage.verses {
    meets(@volumes, @is_taken, @passage.edition, @wish, verse)
      and not meets(@volumes, @is_taken.with_item_at(i, false), @passage.edition, @wish, verse)
  }

  lost = List.filled_by(@text_covers.size, c => @text_covers[c].lost_without(i, @is_covered[c]))
  losses = count_lists(lost)
  spec rest = @is_taken.with_item_at(i, false)
  prove every v, verse in @passage.verses {
    (losses.get(v) is some(count) and count == @counts[v])
      == (meets(@volumes, @is_taken, @passage.edition, @wish, verse)
        and not meets(@volumes, rest, @passage.edition, @wish, verse))
  } by {
    prove every text in @wish.candidates {
      if covers(@volumes, rest, @passage.edition, text, verse) {
        covers(@volumes, @is_taken, @passage.edition, text, verse)
      }
    } by {
      text_cover.more_volumes_lose_nothing(@volumes, rest, @is_taken, @passage.edition, text, verse)
    }

    prove every c, text in @wish.candidates {
      @is_covered[c][v] == covers(@volumes, @is_taken, @passage.edition, text, verse)
        and lost[c].has(v)
          == (@is_covered[c][v] and not covers(@volumes, rest, @passage.edition, text, verse))
    }

    all_lose(v, lost, @is_covered)
    prove (lists_with(v, lost) > 0) == any c in 0..lost.size { lost[c].has(v) }
  }

  losses.any((v, count) => count == @counts[v])
}

spec fn lists_with(v: Size, lists: [List<Size>]) -> Int { lists.count(list => list.has(v)) }

// Returns how many of the lists have each verse that any of them has.
fn count_lists(lists: [List<Size>]) -> Map<Size, Int> {
  proved require every list in lists { are_rising(list) }
  claim every v: Size {
    result.has(v) == (lists_with(v, lists) > 0) and (result.get(v) else 0) == lists_with(v, lists)
  }

  var counts = Map<Size, Int>()
  for done, list in lists {
    invariant every v: Size {
      counts.has(v) == (lists_with(v, lists[..done]) > 0)
        and (counts.get(v) else 0) == lists_with(v, lists[..done])
    }

    spec before = counts
    for at, listed in list {
      invariant every v: Size {
        counts.has(v) == (before.has(v) or list[..at].has(v))
          and (counts.get(v) else 0) == (before.get(v) else 0) + Int(list[..at].has(v))
      }

      counts.increment(listed)
    }
  }

  counts
}

// As many candidates lose a verse as have it just if each that has it loses it.
proof fn all_lose(v: Size, lost: [List<Size>], rows: [List<Bool>]) {
  require lost.size == rows.size,
    every c, list in lost {
      if list.has(v) { rows[c].get(v) == true }
    }

  claim lists_with(v, lost) <= rows_with(v, rows)
  claim (lists_with(v, lost) == rows_with(v, rows)) == every c, row in rows {
    if row.get(v) == true { lost[c].has(v) }
  }

  decreases lost.size

  if lost.size > 0 { all_lose(v, lost[..lost.size - 1], rows[..rows.size - 1]) }
}

pub spec fn WishCover.is_without(self, i: Size, before: WishCover) -> Bool {
  i < before.is_taken.size
    and @is_of(before.passage, before.volumes, before.is_taken.with_item_at(i, false), before.wish)
}

pub fn WishCover.remove(edit self, i: Size) {
  proved require i < @volumes.size and @is_taken[i]
  claim @is_without(i, old self)

  for c in 0..@text_covers.size {
    invariant @text_covers.size == (old @text_covers).size and @is_covered.size == @text_covers.size
    invariant every d, before in old @text_covers {
      @text_covers[d].is_coverage(@is_covered[d])
        and if d < c {
          @text_covers[d].is_without(i, before)
        } else {
          identical(@text_covers[d], before)
        }
    }

    invariant @counts.size == @passage.verses.size and are_counts(@counts, @is_covered)

    lost = remove_from(i, edit @text_covers[c], @is_covered[c])
    uncover(lost, c, edit @is_covered, edit @counts)
  }

  @is_taken[i] = false
}

// Returns the verses that the candidate loses.
fn remove_from(i: Size, edit of_text: TextCover, is_covered: [Bool]) -> List<Size> {
  proved require i < of_text.supply.volumes.size and of_text.supply.is_taken[i]
  proved require of_text.is_coverage(is_covered)
  claim of_text.is_without(i, old of_text) and are_rising(result)
  claim every v in result { is_covered.get(v) == true }
  claim every v, verse in of_text.passage.verses {
    of_text.covers(verse) == (is_covered[v] and not result.has(v))
  }

  spec before = of_text
  lost = of_text.lost_without(i, is_covered)
  of_text.remove(i)
  prove every verse in of_text.passage.verses {
    if of_text.covers(verse) { before.covers(verse) }
  } by {
    text_cover.more_volumes_lose_nothing(
      before.supply.volumes, of_text.supply.is_taken, before.supply.is_taken,
      before.passage.edition, before.supply.text, verse,
    )
  }

  lost
}

fn uncover(lost: [Size], c: Size, edit rows: List<List<Bool>>, edit counts: List<u32>) {
  proved require c < rows.size and are_counts(counts, rows)
  proved require are_rising(lost) and every v in lost { rows[c].get(v) == true }
  claim counts.size == (old counts).size and are_counts(counts, rows)
  claim is_uncovered(lost, c, rows, old rows)

  for done, v in lost {
    invariant is_uncovered(lost[..done], c, rows, old rows)

    rows[c][v] = false
    counts[v] -= 1
  }
}

spec fn is_uncovered(lost: [Size], c: Size, rows: [List<Bool>], before: [List<Bool>]) -> Bool {
  rows.size == before.size and every d, row in before {
    rows[d].size == row.size and every v, was_covered in row {
      rows[d][v] == (was_covered and not (d == c and lost.has(v)))
    }
  }
}

// Whether this has, for each verse, the index of the candidate that it's given in, if any.
pub spec fn WishCover.are_given(self, given: [Size?]) -> Bool {
  given.size == @passage.verses.size
    and every v, verse in @passage.verses { @is_given_in(given[v], verse) }
}

spec fn WishCover.is_given_in(self, candidate: Size?, verse: Verse) -> Bool {
  (candidate is not none) == meets(@volumes, @is_taken, @passage.edition, @wish, verse)
    and (if candidate is some(c) { c < @wish.candidates.size })
    and every c, text in @wish.candidates {
      (candidate == c) == is_given(@volumes, @is_taken, @passage, @wish, text, verse)
    }
}

pub fn WishCover.given(self) -> List<Size?> {
  claim @are_given(result)

  totals = @is_covered.map(row => row.count(is_covered => is_covered))
  prove every c, text in @wish.candidates {
    totals[c] == count_covered(@volumes, @is_taken, @passage, text)
  }

  List.filled_by(@passage.verses.size, v => @given_in(v, totals))
}

fn WishCover.given_in(self, v: Size, totals: [Int]) -> Size? {
  proved require v < @passage.verses.size and totals.size == @wish.candidates.size
  proved require every c, text in @wish.candidates {
    totals[c] == count_covered(@volumes, @is_taken, @passage, text)
  }

  claim @is_given_in(result, @passage.verses[v])

  prove every c, text in @wish.candidates {
    @is_covered[c][v] == covers(@volumes, @is_taken, @passage.edition, text, @passage.verses[v])
  }

  prove every c, text in @wish.candidates {
    every d, other in @wish.candidates { (c <= d) == (text <= other) }
  } by {
    wishes.go_by_key(@wish)
  }

  if @counts[v] == 0 { none } else { best_with(v, @is_covered, totals) }
}

// Of the rows that have a verse, returns the index of the first with the highest total.
fn best_with(v: Size, rows: [List<Bool>], totals: [Int]) -> Size? {
  proved require totals.size == rows.size and every row in rows { v < row.size }
  claim if result is some(best) {
    best < rows.size and rows[best][v] and every c, row in rows {
      if row[v] {
        totals[c] < totals[best] or (totals[c] == totals[best] and best <= c)
      }
    }
  } else {
    every row in rows { not row[v] }
  }

  var best: Size? = none
  for c, row in rows {
    if not row[v] or (best is some(earlier) and totals[earlier] >= totals[c]) { continue }
    best = c
  }

  best
}
