// Ranks volumes by how useful they are. Finding the very smallest set is the set cover problem, so
// this takes the most useful volume each time, and then settles any ties. It only affects which
// volumes are suggested: plan.stet is right for any order.
import bitset { BitSet }
import ./trial { Trial }
import ./divisions { Divisions, count_by_position, divisions_of }
import ./inverted_index { InvertedIndex }
import ./holdings { Volume }
import ./numbering { Verse }
import ./passage { Passage }
import ./wish_cover { WishCover }
import ./text_cover { TextCover }
import ./ties

// What a volume has by itself. A piece is one position of one cited verse, for one wish.
data Offer { pieces: List<Size> = [], parts: List<Part> = [], shares: List<Share> = [] }

// A piece of a verse that a volume has only some of, in one of a language's candidates. It's no use
// with pieces from another. The verse goes by the number of its first piece.
data Part { piece: Size, verse: Size, candidate: Size }

// Some of the verses among which another edition divides a piece.
data Share { piece: Size, fraction: F64 }

// Returns the indexes of the volumes, in the order to try doing without them. Some of those that
// are taken may be kept in any case, and then the rest are ranked by what they add to those.
pub fn least_useful_first(
  passage: Passage,
  volumes: [Volume],
  wish_covers: [WishCover],
  is_taken: [Bool],
  is_kept: [Bool],
  most_steps: Int = ties.max_steps,
) -> List<Int> {
  claim every i: Int { result.has(i) == (0 <= i < volumes.size) }

  divisions = divisions_of(volumes, is_taken, passage.edition)
  is_open = List.filled_by(volumes.size, i => is_taken[i] and not is_kept[i])
  var kept = Trial.of(wish_covers, divisions, is_kept)
  ranks = ranks_of(passage, wish_covers, is_open, divisions, edit kept)
  order = List.filled_by(volumes.size, i => i).sorted_by(i => ranks[i])

  // Putting the later keys back first leaves no tie either, but may keep more volumes.
  is_chosen = ties.settle(kept, order.filter(i => is_open[i]), most_steps)
    else return order.sorted_by(i => -i)
  order.sorted_by(i => is_chosen[i])
}

// The volumes that weren't picked go first. They can only be needed for their shares of what's
// left, so of those, the ones with the least go first, and then the ones whose keys sort last.
// One that's enough beside the kept ones goes last of all.
fn ranks_of(
  passage: Passage,
  wish_covers: [WishCover],
  is_open: [Bool],
  divisions: Divisions,
  edit kept: Trial,
) -> List<(Bool, F64, Int)> {
  pieces = Pieces.of(passage.verses)
  var left = BitSet()
  for wish_index in 0..wish_covers.size {
    for v in 0..passage.verses.size {
      if kept.lacks(wish_index, v) {
        _ = left.add_range(pieces.first(wish_index, v), pieces.first(wish_index, v + 1))
      }
    }
  }

  enough = first_that_would_do(edit kept, is_open)
  offers = offers_of(wish_covers, is_open, pieces, divisions)
  is_picked = pick_greedily(edit left, offers)
  List.filled_by(is_open.size, i => {
    if enough == i { return (true, 1.0, i) }
    if is_picked[i] { return (true, 0.0, i) }
    (
      false,
      offers[i].shares.sum(share => if left.has(share.piece) { share.fraction } else { 0.0 }),
      -i,
    )
  })
}

fn first_that_would_do(edit kept: Trial, is_open: [Bool]) -> Size? {
  // With none kept, one that would do has the largest offer, so it's picked anyway.
  if not kept.is_taken.has(true) { return none }
  for i in 0..is_open.size {
    if is_open[i] and kept.is_completed_by(i) { return i }
  }

  none
}

// Numbers the pieces, wish by wish and verse by verse.
type Pieces { before: List<Size> }  // For each verse, and for the end of the passage.

fn Pieces.of(verses: [Verse]) -> Pieces {
  var before: List<Size> = [0]
  for v, verse in verses { before.push(before[v] + (verse.positions?.size() else 0)) }
  Pieces { before }
}

fn Pieces.first(self, wish_index: Size, v: Size) -> Size {
  wish_index * @before[@before.size - 1] + @before[v]
}

// Only the volumes that are open to choose from offer anything.
fn offers_of(
  wish_covers: [WishCover],
  is_open: [Bool],
  pieces: Pieces,
  divisions: Divisions,
) -> List<Offer> {
  List.filled_by(is_open.size, i => {
    var offer = Offer {}
    if not is_open[i] { return offer }
    for wish_index, of_wish in wish_covers {
      offer.add_wish(i, wish_index, of_wish, pieces, divisions)
    }

    offer
  })
}

// Adds what the volume at `i` has for one wish.
fn Offer.add_wish(
  edit self,
  i: Size,
  wish_index: Size,
  of_wish: WishCover,
  pieces: Pieces,
  divisions: Divisions,
) {
  // A named text is the usual case, and has no choice to make.
  if of_wish.text_covers is [only] {
    for_each_piece(i, only, divisions, (v, offset, fraction) => {
      @add(pieces.first(wish_index, v) + offset, fraction)
    })

    return
  }

  best = best_candidates(i, of_wish, divisions)
  for c, of_text in of_wish.text_covers {
    for_each_piece(i, of_text, divisions, (v, offset, fraction) => {
      Best { candidate, amount } = best.get(v) else return
      if candidate != c { return }
      verse = pieces.first(wish_index, v)
      if fraction == 1.0 and amount < F64(pieces.first(wish_index, v + 1) - verse) {
        @parts.push(Part { piece: verse + offset, verse, candidate })
      } else {
        @add(verse + offset, fraction)
      }
    })
  }
}

fn Offer.add(edit self, piece: Size, fraction: F64) {
  if fraction == 1.0 { @pieces.push(piece) } else { @shares.push(Share { piece, fraction }) }
}

// The amount is in pieces.
data Best { candidate: Size, amount: F64 }

// Returns, for each verse, the candidate in which a volume has most of it. One in which the verse
// can't be completed doesn't count.
fn best_candidates(i: Size, of_wish: WishCover, divisions: Divisions) -> Map<Size, Best> {
  var best = Map<Size, Best>()
  for candidate, of_text in of_wish.text_covers {
    var amounts = Map<Size, F64>()
    for_each_piece(i, of_text, divisions, (v, _, fraction) => {
      if of_wish.is_covered[candidate][v] { amounts.get_or_insert(v, 0.0) += fraction }
    })

    for v, amount in amounts {
      if amount > (best.get(v)?.amount else 0.0) { best[v] = Best { candidate, amount } }
    }
  }

  best
}

// Visits what a volume has of one text: a cited verse's index, which of its positions, and how much
// of that.
fn for_each_piece(i: Size, of_text: TextCover, divisions: Divisions, visit: fn(Size, Size, F64)) {
  if of_text.supply.readable[i].is_empty() { return }
  passage = of_text.passage
  volume = of_text.supply.volumes[i]
  if volume.edition == passage.edition {
    for v in of_text.cited_in[i] {
      for offset in 0..(passage.verses[v].positions?.size() else 0) { visit(v, offset, 1.0) }
    }

    return
  }

  verses = volume.holding.numbering.verses
  in_edition = divisions[volume.edition]
  for position, count in count_by_position(of_text.supply.readable[i].map(w => verses[w])) {
    fraction = F64(count) / F64(in_edition[position])
    for v in passage.verses_at(position) {
      span = passage.verses[v].positions else panic("a verse at a position has one")
      visit(v, position - span.first, fraction)
    }
  }
}

// Picks the offer with the most pieces that are left, or the first of those, until none has any.
fn pick_greedily(edit left: BitSet, offers: [Offer]) -> List<Bool> {
  var is_picked = List.filled(offers.size, false), worth = Worth.of(offers, left)

  // An offer's count only falls, so it needn't be moved back until it comes to the front.
  var queue = Heap.of(List.filled_by(offers.size, i => (worth.counts[i], i)), is_ahead)
  while queue.pop(is_ahead) is some((count_before, i)) {
    count = worth.counts[i]
    if count == 0 { continue }
    if count < count_before {
      queue.push((count, i), is_ahead)
    } else {
      is_picked[i] = true
      for piece in offers[i].pieces { worth.remove(piece, edit left) }
      for part in offers[i].parts {
        if not left.has(part.piece) or not worth.fits(part) { continue }
        worth.begin(part, left)
        worth.remove(part.piece, edit left)
      }
    }
  }

  is_picked
}

// How many of each offer's pieces are still of use. Each is only taken off once, where counting
// afresh could go through all of an offer for each other one that's picked.
type Worth {
  counts: List<Int>,
  offers: InvertedIndex,      // By piece.
  parts: List<(Size, Part)>,  // Every offer's, each with that offer's index.
  parts_at: InvertedIndex,    // By piece.
  parts_in: InvertedIndex,    // By verse.
  // The candidate of each verse that some parts were picked for.
  begun_in: Map<Size, Size> = Map(),
}

fn Worth.of(offers: [Offer], left: BitSet) -> Worth {
  var parts = List<(Size, Part)>()
  for i, offer in offers { parts.append(offer.parts.map(part => (Size(i), part))) }
  (pieces, verses) = (parts.map(it => it.1.piece), parts.map(it => it.1.verse))
  Worth {
    counts: offers.map(offer => {
      offer.pieces.count(piece => left.has(piece)) + offer.parts.count(part => left.has(part.piece))
    }),
    offers: InvertedIndex.of(offers.size, i => offers[i].pieces),
    parts_at: InvertedIndex.of(parts.size, p => pieces[p..p + 1]),
    parts_in: InvertedIndex.of(parts.size, p => verses[p..p + 1]),
    parts,
  }
}

fn Worth.fits(self, part: Part) -> Bool {
  (@begun_in.get(part.verse) else part.candidate) == part.candidate
}

// From now on, the verse's parts in the other candidates are of no use.
fn Worth.begin(edit self, first: Part, left: BitSet) {
  if @begun_in.has(first.verse) { return }
  @begun_in[first.verse] = first.candidate
  for p in @parts_in.with_number(first.verse) {
    (i, part) = @parts[p]
    if left.has(part.piece) and not @fits(part) { @counts[i] -= 1 }
  }
}

fn Worth.remove(edit self, piece: Size, edit left: BitSet) {
  if not left.remove(piece) { return }
  for i in @offers.with_number(piece) { @counts[i] -= 1 }
  for p in @parts_at.with_number(piece) {
    (i, part) = @parts[p]
    if @fits(part) { @counts[i] -= 1 }
  }
}

fn is_ahead(a: (Int, Int), b: (Int, Int)) -> Bool { a.0 > b.0 or (a.0 == b.0 and a.1 < b.1) }
