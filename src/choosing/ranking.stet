// Ranks volumes by how useful they are. Finding the very smallest set is the set cover problem, so
// this takes the most useful volume each time, and then settles any ties. It only affects which
// volumes are suggested: plan.stet is right for any order.
import bitset { BitSet }
import /src/holdings { Volume }
import /src/passage { Passage }
import /src/wish_cover { WishCover }
import ./divisions { Divisions, divisions_of }
import ./greedy
import ./offers { Pieces, offers_of }
import ./ties
import ./trial { Trial }

// Returns the indexes of the volumes, in the order to try doing without them. Some of those that
// are taken may be kept in any case, and then the rest are ranked by what they add to those.
pub fn least_useful_first(
  passage: Passage,
  volumes: [Volume],
  wish_covers: [WishCover],
  is_taken: [Bool],
  is_kept: [Bool],
  most_steps: Int = ties.max_steps,
) -> List<Int> {
  claim every i: Int { result.has(i) == (0 <= i < volumes.size) }

  divisions = divisions_of(volumes, is_taken, passage.edition)
  is_open = List.filled_by(volumes.size, i => is_taken[i] and not is_kept[i])
  var kept = Trial.of(wish_covers, divisions, is_kept)
  ranks = ranks_of(passage, wish_covers, is_open, divisions, edit kept)
  order = List.filled_by(volumes.size, i => i).sorted_by(i => ranks[i])

  // Putting the later keys back first leaves no tie either, but may keep more volumes.
  is_chosen = ties.settle(kept, order.filter(i => is_open[i]), most_steps)
    else return order.sorted_by(i => -i)
  order.sorted_by(i => is_chosen[i])
}

// The volumes that weren't picked go first. They can only be needed for their shares of what's
// left, so of those, the ones with the least go first, and then the ones whose keys sort last.
// One that's enough beside the kept ones goes last of all.
fn ranks_of(
  passage: Passage,
  wish_covers: [WishCover],
  is_open: [Bool],
  divisions: Divisions,
  edit kept: Trial,
) -> List<(Bool, F64, Int)> {
  pieces = Pieces.of(passage.verses)
  var left = BitSet()
  for wish_index in 0..wish_covers.size {
    for v in 0..passage.verses.size {
      if kept.lacks(wish_index, v) {
        _ = left.add_range(pieces.first(wish_index, v), pieces.first(wish_index, v + 1))
      }
    }
  }

  enough = first_that_would_do(edit kept, is_open)
  offers = offers_of(wish_covers, is_open, pieces, divisions)
  is_picked = greedy.pick(edit left, offers)
  List.filled_by(is_open.size, i => {
    if enough == i { return (true, 1.0, i) }
    if is_picked[i] { return (true, 0.0, i) }
    (
      false,
      offers[i].shares.sum(share => if left.has(share.piece) { share.fraction } else { 0.0 }),
      -i,
    )
  })
}

fn first_that_would_do(edit kept: Trial, is_open: [Bool]) -> Size? {
  // With none kept, one that would do has the largest offer, so it's picked anyway.
  if not kept.is_taken.has(true) { return none }
  for i in 0..is_open.size {
    if is_open[i] and kept.is_completed_by(i) { return i }
  }

  none
}
