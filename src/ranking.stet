// Ranks volumes by how useful they are. Finding the very smallest set is the set cover problem, so
// this takes the most useful volume each time. It only affects which volumes are suggested:
// plan.stet is right for any order.
import bitset { BitSet }
import ./holdings { Volume }
import ./numbering { Verse }
import ./passage { Passage }
import ./pool { Pool }
import ./stock { Stock }

// What a volume has by itself. A piece is one position of one cited verse, for one wish.
data Offer { pieces: List<Size> = [], shares: List<Share> = [] }

// Some of the verses among which another edition divides a piece.
data Share { piece: Size, fraction: F64 }

// Returns the indexes of the volumes, in the order to try doing without them.
pub fn least_useful_first(passage: Passage, volumes: [Volume], pools: [Pool]) -> List<Int> {
  claim every i: Int { result.has(i) == (0 <= i < volumes.size) }

  ranks = ranks_of(passage, volumes, pools)
  List.filled_by(volumes.size, i => i).sorted_by(i => ranks[i])
}

// The volumes that weren't picked go first. They can only be needed for their shares of what's
// left, so of those, the ones with the least go first, and then the ones whose keys sort last.
fn ranks_of(passage: Passage, volumes: [Volume], pools: [Pool]) -> List<(Bool, F64, Int)> {
  pieces = Pieces.of(passage.verses)
  var left = BitSet()
  for t, of_wish in pools {
    for v, is_needed in of_wish.covered() {
      if is_needed {
        _ = left.add_range(pieces.first(t, v), pieces.first(t, v + 1))
      }
    }
  }

  offers = offers_of(passage, volumes, pools, pieces)
  is_picked = pick_greedily(edit left, offers)
  List.filled_by(volumes.size, i => {
    if is_picked[i] { return (true, 0.0, i) }
    (
      false,
      offers[i].shares.sum(share => if left.has(share.piece) { share.fraction } else { 0.0 }),
      -i,
    )
  })
}

// Numbers the pieces, wish by wish and verse by verse.
type Pieces { before: List<Size> }  // For each verse, and for the end of the passage.

fn Pieces.of(verses: [Verse]) -> Pieces {
  var before: List<Size> = [0]
  for v, verse in verses { before.push(before[v] + (verse.positions?.size() else 0)) }
  Pieces { before }
}

fn Pieces.first(self, wish: Size, v: Size) -> Size { wish * @before[@before.size - 1] + @before[v] }

// An unavailable volume offers nothing.
fn offers_of(passage: Passage, volumes: [Volume], pools: [Pool], pieces: Pieces) -> List<Offer> {
  var divisions = Map<Text, Map<Int, Int>>()
  List.filled_by(volumes.size, i => {
    volume = volumes[i]
    var offer = Offer {}
    if not volume.is_available { return offer }
    verses = volume.holding.numbering.verses
    for t, of_wish in pools {
      of_text = of_wish.stocks[0]
      if volume.edition == passage.edition {
        for v in of_text.cited_in[i] {
          for piece in pieces.first(t, v)..pieces.first(t, v + 1) { offer.pieces.push(piece) }
        }

        continue
      }

      edit in_edition = divisions.get_or_insert_by(volume.edition, () => count_by_position(verses))
      for position, count in count_by_position(of_text.supply.readable[i].map(w => verses[w])) {
        fraction = F64(count) / F64(in_edition[position])
        for v in passage.verses_at(position) {
          span = passage.verses[v].positions else panic("a verse at a position has one")
          piece = pieces.first(t, v) + (position - span.first)
          if fraction == 1.0 {
            offer.pieces.push(piece)
          } else {
            offer.shares.push(Share { piece, fraction })
          }
        }
      }
    }

    offer
  })
}

fn count_by_position(verses: [Verse]) -> Map<Int, Int> {
  var counts = Map<Int, Int>()
  for verse in verses {
    span = verse.positions else continue
    for position in span.first..=span.last { counts.increment(position) }
  }

  counts
}

// Picks the offer with the most pieces that are left, or the first of those, until none has any.
fn pick_greedily(edit left: BitSet, offers: [Offer]) -> List<Bool> {
  var is_picked = List.filled(offers.size, false)

  // An offer's count only falls, so it needn't be counted again until it comes to the front.
  counts = List.filled_by(offers.size, i => (offers[i].pieces.size, i))
  var queue = Heap.of(counts, is_ahead)
  while queue.pop(is_ahead) is some((count_before, i)) {
    count = offers[i].pieces.count(piece => left.has(piece))
    if count == 0 { continue }
    if count < count_before {
      queue.push((count, i), is_ahead)
    } else {
      is_picked[i] = true
      for piece in offers[i].pieces { left.remove(piece) }
    }
  }

  is_picked
}

fn is_ahead(a: (Int, Int), b: (Int, Int)) -> Bool { a.0 > b.0 or (a.0 == b.0 and a.1 < b.1) }
