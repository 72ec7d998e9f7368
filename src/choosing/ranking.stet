// Decides the order in which plan.stet tries doing without each volume. Nothing in this folder is
// proved to choose well, and it needn't be: the plan is right for any order that has every volume.
//
// The idea is to choose a small set here, and to put every other volume ahead of it. The plan then
// finds that it can do without those, and is left with the set.
import /src/holdings { Volume }
import /src/passage { Passage }
import /src/wish_cover { WishCover }
import ./divisions { divisions_of }
import ./first_choice
import ./ties
import ./trial { Trial }

// Returns the indexes of all the volumes. Of those that are taken, some may be kept in any case.
// The rest are open to choose from, and count for what they add to the kept ones. Plan.of never has
// avoided volumes and others open at once, so nothing here has to tell those apart.
pub fn least_useful_first(
  passage: Passage,
  volumes: [Volume],
  wish_covers: [WishCover],
  is_taken: [Bool],
  is_kept: [Bool],
) -> List<Int> {
  claim every i: Int { result.has(i) == (0 <= i < volumes.size) }

  open = List.filled_by(volumes.size, i => Size(i)).filter(i => is_taken[i] and not is_kept[i])
  divisions = divisions_of(volumes, is_taken, passage.edition)
  var trial = Trial.of(wish_covers, divisions, is_kept)
  first_choice.complete(edit trial, open, passage)
  match ties.settle(edit trial, open) {
    :settled => by_key_alone(volumes.size).sorted_by(i => trial.is_taken[i])  // The set goes last.
    :given_up => by_key_alone(volumes.size)
  }
}

// The volumes are in order of their keys. Doing without the later ones first leaves no tie either,
// but may leave more volumes.
fn by_key_alone(count: Size) -> List<Int> {
  claim every i: Int { result.has(i) == (0 <= i < count) }

  List.filled_by(count, i => i).reversed()
}
