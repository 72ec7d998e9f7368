// Picks offers until they have all the pieces that they can. Finding the very fewest is the set
// cover problem, so this takes the most useful one each time.
import bitset { BitSet }
import ./inverted_index { InvertedIndex }
import ./offers { Offer, Part }

// Picks the offer with the most pieces that are left, or the first of those, until none has any.
pub fn pick(edit left: BitSet, offers: [Offer]) -> List<Bool> {
  var is_picked = List.filled(offers.size, false), worth = Worth.of(offers, left)

  // An offer's count only falls, so it needn't be moved back until it comes to the front.
  var queue = Heap.of(List.filled_by(offers.size, i => (worth.counts[i], i)), is_ahead)
  while queue.pop(is_ahead) is some((count_before, i)) {
    count = worth.counts[i]
    if count == 0 { continue }
    if count < count_before {
      queue.push((count, i), is_ahead)
    } else {
      is_picked[i] = true
      for piece in offers[i].pieces { worth.remove(piece, edit left) }
      for part in offers[i].parts {
        if not left.has(part.piece) or not worth.fits(part) { continue }
        worth.begin(part, left)
        worth.remove(part.piece, edit left)
      }
    }
  }

  is_picked
}

fn is_ahead(a: (Int, Int), b: (Int, Int)) -> Bool { a.0 > b.0 or (a.0 == b.0 and a.1 < b.1) }

// How many of each offer's pieces are still of use. Each is only taken off once, where counting
// afresh could go through all of an offer for each other one that's picked.
type Worth {
  counts: List<Int>,
  offers: InvertedIndex,      // By piece.
  parts: List<(Size, Part)>,  // Every offer's, each with that offer's index.
  parts_at: InvertedIndex,    // By piece.
  parts_in: InvertedIndex,    // By verse.
  // The candidate of each verse that some parts were picked for.
  begun_in: Map<Size, Size> = Map(),
}

fn Worth.of(offers: [Offer], left: BitSet) -> Worth {
  var parts = List<(Size, Part)>()
  for i, offer in offers { parts.append(offer.parts.map(part => (Size(i), part))) }
  (pieces, verses) = (parts.map(it => it.1.piece), parts.map(it => it.1.verse))
  Worth {
    counts: offers.map(offer => {
      offer.pieces.count(piece => left.has(piece)) + offer.parts.count(part => left.has(part.piece))
    }),
    offers: InvertedIndex.of(offers.size, i => offers[i].pieces),
    parts_at: InvertedIndex.of(parts.size, p => pieces[p..p + 1]),
    parts_in: InvertedIndex.of(parts.size, p => verses[p..p + 1]),
    parts,
  }
}

fn Worth.fits(self, part: Part) -> Bool {
  (@begun_in.get(part.verse) else part.candidate) == part.candidate
}

// From now on, the verse's parts in the other candidates are of no use.
fn Worth.begin(edit self, first: Part, left: BitSet) {
  if @begun_in.has(first.verse) { return }
  @begun_in[first.verse] = first.candidate
  for p in @parts_in.with_number(first.verse) {
    (i, part) = @parts[p]
    if left.has(part.piece) and not @fits(part) { @counts[i] -= 1 }
  }
}

fn Worth.remove(edit self, piece: Size, edit left: BitSet) {
  if not left.remove(piece) { return }
  for i in @offers.with_number(piece) { @counts[i] -= 1 }
  for p in @parts_at.with_number(piece) {
    (i, part) = @parts[p]
    if @fits(part) { @counts[i] -= 1 }
  }
}
