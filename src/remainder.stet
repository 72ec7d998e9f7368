// What's still to be found beside some volumes that are kept in any case, and whether one more
// would do. That one may have only the rest of a verse or a position, so its offer doesn't tell.
// Like the ranking that it's for, this only affects which volumes are suggested.
import bitset { BitSet }
import ./divisions { Divisions, count_by_position }
import ./pool { Pool }
import ./stock { Stock }

pub data Remainder {
  is_left: List<List<Bool>>,  // For each wish, and each verse.
  enough: Size?,              // The index of the first volume that would complete all of those.
}

// `is_open` marks the volumes to choose from.
pub fn Remainder.of(
  pools: [Pool],
  is_kept: [Bool],
  is_open: [Bool],
  divisions: Divisions,
) -> Remainder {
  var is_left = pools.map(of_wish => of_wish.covered())

  // With none kept, one that would do has the largest offer, so it's picked anyway.
  if not is_kept.has(true) { return Remainder { is_left, enough: none } }

  kept = indexes_of(is_kept)
  var enough = indexes_of(is_open)
  for t, of_wish in pools {
    var had = List<Progress>()
    for of_text in of_wish.stocks {
      var progress = Progress {}
      for i in kept {
        for v in progress.add(i, of_text, divisions, beside: Progress {}) { is_left[t][v] = false }
      }

      had.push(progress)
    }

    count = is_left[t].count(it => it)
    if count == 0 { continue }
    enough.retain(i => completed_by(i, of_wish, divisions, had).count(v => is_left[t][v]) == count)
  }

  Remainder { is_left, enough: enough.first() }
}

fn indexes_of(flags: [Bool]) -> List<Size> {
  List.filled_by(flags.size, i => Size(i)).filter(i => flags[i])
}

// Returns the verses that a volume would complete in any candidate, beside what's had of that one.
fn completed_by(i: Size, of_wish: Pool, divisions: Divisions, had: [Progress]) -> Set<Size> {
  var completed = Set<Size>()
  for c, of_text in of_wish.stocks {
    var progress = Progress {}
    completed.extend(progress.add(i, of_text, divisions, beside: had[c]))
  }

  completed
}

// What some volumes have between them of one text. Those of the cited edition have whole verses or
// nothing, so they leave no trace here.
data Progress {
  editions: Map<Text, Held> = Map(),
  positions: Set<Int> = Set(),      // Those that some edition completes.
  amounts: Map<Size, Int> = Map(),  // How many of those each cited verse has.
}

// The indexes of an edition's verses that can be read, and how many of those are at each position.
data Held { verses: BitSet = BitSet(), counts: Map<Int, Int> = Map() }

// Adds what a volume has that isn't had already, here or in `beside`. Returns the indexes of the
// cited verses that this completes.
fn Progress.add(
  edit self,
  i: Size,
  of_text: Stock,
  divisions: Divisions,
  beside: Progress,
) -> List<Size> {
  Stock { passage, supply, cited_in, .. } = of_text
  volume = supply.volumes[i]
  if supply.readable[i].is_empty() or volume.edition == passage.edition { return cited_in[i] }

  nothing = Held {}
  had = beside.editions.get(volume.edition) else nothing
  edit held = @editions.get_or_insert(volume.edition, Held {})
  added = supply.readable[i].filter(w => not had.verses.has(w) and held.verses.add(w))
  in_edition = divisions[volume.edition]
  var completed = List<Size>()
  for position, count in count_by_position(added.map(w => volume.holding.numbering.verses[w])) {
    edit total = held.counts.get_or_insert(position, had.counts.get(position) else 0)
    total += count
    if total < in_edition[position] or beside.positions.has(position) { continue }
    if not @positions.add(position) { continue }
    for v in passage.verses_at(position) {
      edit amount = @amounts.get_or_insert(v, beside.amounts.get(v) else 0)
      amount += 1
      if amount == passage.verses[v].positions?.size() { completed.push(v) }
    }
  }

  completed
}
