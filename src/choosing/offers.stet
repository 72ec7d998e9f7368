// What each volume offers by itself, counted in pieces so that volumes can be compared.
import bitset { BitSet }
import /src/numbering { Verse }
import /src/text_cover { TextCover }
import /src/wish_cover { WishCover }
import ./divisions { Divisions, count_by_position }
import ./trial { Trial }

// What a volume has by itself. A piece is one position of one cited verse, for one wish.
pub data Offer { pieces: List<Size> = [], parts: List<Part> = [], shares: List<Share> = [] }

// A piece of a verse that a volume has only some of, in one of a language's candidates. It's no use
// with pieces from another. The verse goes by the number of its first piece.
pub data Part { piece: Size, verse: Size, candidate: Size }

// Some of the verses among which another edition divides a piece.
pub data Share { piece: Size, fraction: F64 }

// Numbers the pieces, wish by wish and verse by verse.
pub type Pieces { before: List<Size> }  // For each verse, and for the end of the passage.

pub fn Pieces.of(verses: [Verse]) -> Pieces {
  var before: List<Size> = [0]
  for v, verse in verses { before.push(before[v] + (verse.positions?.size() else 0)) }
  Pieces { before }
}

fn Pieces.first(self, wish_index: Size, v: Size) -> Size {
  wish_index * @before[@before.size - 1] + @before[v]
}

// Returns all the pieces of the verses that a trial lacks.
pub fn Pieces.lacking_in(self, trial: Trial) -> BitSet {
  var lacking = BitSet()
  for wish_index, of_wish in trial.wish_covers {
    for v in 0..of_wish.passage.verses.size {
      if trial.lacks(wish_index, v) {
        _ = lacking.add_range(@first(wish_index, v), @first(wish_index, v + 1))
      }
    }
  }

  lacking
}

// Returns what the volume at `i` has for all of a trial's wishes.
pub fn Offer.of(i: Size, trial: Trial, pieces: Pieces) -> Offer {
  var offer = Offer {}
  for wish_index, of_wish in trial.wish_covers {
    offer.add_wish(i, wish_index, of_wish, pieces, trial.divisions)
  }

  offer
}

// Adds up the offer's shares of some pieces.
pub fn Offer.shares_of(self, pieces: BitSet) -> F64 {
  @shares.sum(share => if pieces.has(share.piece) { share.fraction } else { 0.0 })
}

// Adds what the volume at `i` has for one wish.
fn Offer.add_wish(
  edit self,
  i: Size,
  wish_index: Size,
  of_wish: WishCover,
  pieces: Pieces,
  divisions: Divisions,
) {
  // A named text is the usual case, and has no choice to make.
  if of_wish.text_covers is [only] {
    for_each_piece(i, only, divisions, (v, offset, fraction) => {
      @add(pieces.first(wish_index, v) + offset, fraction)
    })

    return
  }

  best = best_candidates(i, of_wish, divisions)
  for c, of_text in of_wish.text_covers {
    for_each_piece(i, of_text, divisions, (v, offset, fraction) => {
      Best { candidate, amount } = best.get(v) else return
      if candidate != c { return }
      verse = pieces.first(wish_index, v)
      if fraction == 1.0 and amount < F64(pieces.first(wish_index, v + 1) - verse) {
        @parts.push(Part { piece: verse + offset, verse, candidate })
      } else {
        @add(verse + offset, fraction)
      }
    })
  }
}

fn Offer.add(edit self, piece: Size, fraction: F64) {
  if fraction == 1.0 { @pieces.push(piece) } else { @shares.push(Share { piece, fraction }) }
}

// The amount is in pieces.
data Best { candidate: Size, amount: F64 }

// Returns, for each verse, the candidate in which a volume has most of it. One in which the verse
// can't be completed doesn't count.
fn best_candidates(i: Size, of_wish: WishCover, divisions: Divisions) -> Map<Size, Best> {
  var best = Map<Size, Best>()
  for candidate, of_text in of_wish.text_covers {
    var amounts = Map<Size, F64>()
    for_each_piece(i, of_text, divisions, (v, _, fraction) => {
      if of_wish.is_covered[candidate][v] { amounts.get_or_insert(v, 0.0) += fraction }
    })

    for v, amount in amounts {
      if amount > (best.get(v)?.amount else 0.0) { best[v] = Best { candidate, amount } }
    }
  }

  best
}

// Visits what a volume has of one text: a cited verse's index, which of its positions, and how much
// of that.
fn for_each_piece(i: Size, of_text: TextCover, divisions: Divisions, visit: fn(Size, Size, F64)) {
  if of_text.supply.readable[i].is_empty() { return }
  passage = of_text.passage
  volume = of_text.supply.volumes[i]
  if volume.edition == passage.edition {
    for v in of_text.cited_in[i] {
      for offset in 0..(passage.verses[v].positions?.size() else 0) { visit(v, offset, 1.0) }
    }

    return
  }

  verses = volume.holding.numbering.verses
  in_edition = divisions[volume.edition]
  for position, count in count_by_position(of_text.supply.readable[i].map(w => verses[w])) {
    fraction = F64(count) / F64(in_edition[position])
    for v in passage.verses_at(position) {
      span = passage.verses[v].positions else panic("a verse at a position has one")
      visit(v, position - span.first, fraction)
    }
  }
}
