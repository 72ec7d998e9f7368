// Makes a first choice of volumes, which is small and has none to spare, but may have ties.
import /src/passage { Passage }
import ./greedy
import ./offers { Offer, Pieces }
import ./trial { Trial }

// Adds some of the open volumes, so that the trial lacks nothing. They're given in order of key.
pub fn complete(edit trial: Trial, open: [Size], passage: Passage) {
  if trial.is_complete() { return }

  // If one volume would do, the first such by key is the whole choice. With nothing kept, that one
  // has the largest offer, and is picked below. Beside kept volumes it may not, since it may have
  // only the rest of a verse that they begin.
  if trial.is_taken.has(true) and open.first_where(i => trial.is_completed_by(i)) is some(enough) {
    return trial.add(enough)
  }

  order = by_offers(trial, open, passage)
  for i in reverse order {
    if not trial.is_complete() { trial.add(i) }
  }

  for i in order {
    if trial.is_taken[i] { put_back_if_spare(edit trial, i) }
  }
}

fn put_back_if_spare(edit trial: Trial, i: Size) {
  lost = trial.put_back(i)
  if not lost.is_empty() { trial.add(i) }
}

// A volume that isn't picked can only be needed for its shares of the pieces that are left.
data Unpicked { volume: Size, shares: F64 }

// Returns the open volumes, least useful first. Those that aren't picked come before those that
// are.
fn by_offers(trial: Trial, open: [Size], passage: Passage) -> List<Size> {
  pieces = Pieces.of(passage.verses)
  offers = open.map(i => Offer.of(i, trial, pieces))
  var left = pieces.lacking_in(trial)
  is_picked = greedy.pick(edit left, offers)

  var picked = List<Size>(), unpicked = List<Unpicked>()
  for at, volume in open {
    if is_picked[at] {
      picked.push(volume)
    } else {
      unpicked.push(Unpicked { volume, shares: offers[at].shares_of(left) })
    }
  }

  unpicked.sort_with(is_less_useful)
  unpicked.map(it => it.volume) + picked
}

// Of two with equal shares, it's the one whose key sorts later.
fn is_less_useful(a: Unpicked, b: Unpicked) -> Bool {
  a.shares < b.shares or (a.shares == b.shares and a.volume > b.volume)
}
