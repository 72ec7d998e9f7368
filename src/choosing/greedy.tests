// The pieces below 16 are whole. The rest are parts of four verses, in one of three candidates.
fn offer_of(numbers: [u8]) -> Offer {
  pieces = Set.of(numbers.map(n => Size(n % 32))).keys()
  parts = pieces.filter(piece => piece >= 16).map(piece => {
    Part { piece, verse: piece / 4 * 4, candidate: (numbers[0] / 32 + piece / 4) % 3 }
  })

  // Now and then an offer has those whole, too.
  if numbers.size % 5 == 0 { return Offer { pieces } }
  Offer { pieces: pieces.filter(piece => piece < 16), parts }
}

test "volumes are picked just as they would be if all were counted afresh each time" (
  sets: List<List<u8>>,
) {
  offers = sets.map(set => offer_of(set))
  var left = BitSet.of([12, 13, 14, 15, 31]).complement(below: 32)
  var expected = List.filled(offers.size, false), rest = copy left, begun = List<Part>()
  loop {
    of_use = offers.map(offer => Offer {
      pieces: offer.pieces.filter(piece => rest.has(piece)),
      parts: offer.parts.filter(part => {
        rest.has(part.piece)
          and begun.all(other => other.verse != part.verse or other.candidate == part.candidate)
      }),
    })

    best = of_use.find_max_by(offer => offer.pieces.size + offer.parts.size) else break
    Offer { pieces, parts, .. } = of_use[best]
    if pieces.is_empty() and parts.is_empty() { break }
    expected[best] = true
    rest.remove_all(BitSet.of(pieces + parts.map(part => part.piece)))
    begun.extend(parts)
  }

  expect pick(edit left, offers) == expected and left.list() == rest.list()
}
