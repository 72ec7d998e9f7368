// Settles ties between volumes. Two are equally useful if either would complete the set, so this
// gives each volume's place to the first by key that could take it, until none can.
import ./inverted_index { InvertedIndex }
import ./trial { Trial }

// One swap can make another possible, and a search's size doesn't bound how long that goes on. This
// takes under a second, and is some three times what the largest search of random stretches needs.
const max_steps = 30_000_000

pub type Outcome = settled | given_up

// Takes a complete trial with none to spare, and the open volumes in order of key. Only those are
// swapped, and the trial never gets larger.
pub fn settle(edit trial: Trial, open: [Size]) -> Outcome {
  taken = open.filter(i => trial.is_taken[i])
  if not may_have_tie(taken, open) { return :settled }

  // Going through the taken volumes once more takes no longer than finding them did, and is free.
  step_limit = 2 * trial.steps + max_steps
  var rivals = Rivals.of(trial, open)
  var queue = Deque.of(taken), is_queued = copy trial.is_taken
  while queue.pop_front() is some(i) {
    is_queued[i] = false
    lost = trial.put_back(i)
    if lost.is_empty() { continue }  // An earlier swap left it spare.

    first = rivals.first_to_replace(i, lost, edit trial)
    trial.add(first)
    if trial.steps + rivals.steps > step_limit { return :given_up }
    if first == i { continue }

    // Only the new volume's rivals can be any less needed than they were.
    rivals.for_each_of(first, other => {
      if trial.is_taken[other] and not is_queued[other] {
        is_queued[other] = true
        queue.push_back(other)
      }
    })
  }

  :settled
}

// There's no tie if the taken volumes all sort first. Nor is there if one would do, since the first
// choice is then the first such.
fn may_have_tie(taken: [Size], open: [Size]) -> Bool {
  taken.size > 1 and taken != open[..taken.size]
}

// Open volumes are rivals if they could help with the same verse.
type Rivals {
  verses_in: List<List<Size>>,  // For each volume.
  by_verse: InvertedIndex,
  steps: Int = 0,  // A measure of the work done so far.
}

fn Rivals.of(trial: Trial, open: [Size]) -> Rivals {
  var verses_in = List.filled(trial.is_taken.size, List<Size>())
  for i in open { verses_in[i] = trial.could_help_with(i) }
  by_verse = InvertedIndex.of(verses_in.size, i => verses_in[i])
  Rivals { verses_in, by_verse }
}

// Returns the first volume by key that makes up for what the trial lost with the one at `i`. That
// may be the same one again.
fn Rivals.first_to_replace(edit self, i: Size, lost: [Size], edit trial: Trial) -> Size {
  // It has to help with every lost verse, so try those of the verse that has the fewest.
  rarest = lost.min_by(verse => @by_verse.with_number(verse).size) else panic("a verse was lost")
  to_try = @by_verse.with_number(rarest)
  @steps += to_try.size
  to_try.first_where(other => {
    other == i or (not trial.is_taken[other] and trial.is_completed_by(other))
  }) else panic("a volume has some of each verse that's lost without it")
}

// Visits a volume and its rivals, once for each verse that they have in common with it.
fn Rivals.for_each_of(edit self, i: Size, visit: fn(Size)) {
  for verse in @verses_in[i] {
    sharing = @by_verse.with_number(verse)
    @steps += sharing.size
    for other in sharing { visit(other) }
  }
}
