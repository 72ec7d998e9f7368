// Settles ties between volumes. Two are equally useful if either would complete the set, so this
// gives each volume's place to the first by key that could take it, until none can.
import ./inverted_index { InvertedIndex }
import ./trial { Trial }

// One swap can make another possible, and a search's size doesn't bound how long that goes on. This
// takes under a second, and is some three times what the largest search of random stretches needs.
pub const max_steps = 30_000_000

// Returns which volumes are taken in the end, or none if that takes too many steps. `order` has
// those to choose from, least useful first. Settling a tie never adds to their number.
pub fn settle(take trial: Trial, order: [Int], most_steps: Int) -> List<Bool>? {
  // Begin with the volumes that the order would leave, if each spare one were put back in turn.
  for i in reverse order {
    if not trial.is_complete() { trial.add(i) }
  }

  for i in order {
    if trial.is_taken[i] and not trial.put_back(i).is_empty() { trial.add(i) }
  }

  // There's no tie if the taken volumes all sort first. If one would do, the ranking found the
  // first.
  taken = order.filter(i => trial.is_taken[i]).sorted()
  if taken.size <= 1 or order.all(i => trial.is_taken[i] or i > taken[taken.size - 1]) {
    return trial.is_taken
  }

  var verses_in = List.filled(trial.is_taken.size, List<Size>())
  for i in order { verses_in[i] = trial.could_help_with(i) }
  by_verse = InvertedIndex.of(verses_in.size, i => verses_in[i])

  // Going through the taken volumes once more takes no longer than finding them did, and is free.
  var allowed = 2 * trial.steps + most_steps
  var queue = Deque.of(taken), is_queued = copy trial.is_taken
  while queue.pop_front() is some(i) {
    is_queued[i] = false
    lost = trial.put_back(i)

    // A swap may have left it spare. If not, whatever takes its place has some of each lost verse.
    rivals = lost.map(verse => by_verse.with_number(verse)).min_by(it => it.size) else continue
    first = Int(
      rivals.first_where(other => {
        other == i or (not trial.is_taken[other] and trial.is_completed_by(other))
      }) else panic("a volume has some of each verse that's lost without it")
    )
    trial.add(first)
    allowed -= rivals.size
    if trial.steps > allowed { return none }
    if first == i { continue }

    // Only those that share a verse with the new volume can be any less needed than they were.
    for sharing in verses_in[first].map(verse => by_verse.with_number(verse)) {
      allowed -= sharing.size
      for other in sharing {
        if trial.is_taken[other] and not replace(edit is_queued[other], true) {
          queue.push_back(other)
        }
      }
    }
  }

  trial.is_taken
}
