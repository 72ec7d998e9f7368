// A set of positions for each text of a search. A text goes by its index in the search.
import bitset { BitSet }
import ./numbering { Verse }

// One position of the common sequence, in one text.
pub data Unit { text: Size, position: Int }

pub data Coverage { by_text: List<BitSet> = [] }

pub fn Coverage.has(self, unit: Unit) -> Bool {
  unit.text < @by_text.size and @by_text[unit.text].has(unit.position)
}

// A verse with no place in the common sequence is never included.
pub spec fn Coverage.includes(self, text: Size, verse: Verse) -> Bool {
  verse.positions is not none and every position: Int {
    if verse.touches(position) { @has(Unit { text, position }) }
  }
}

pub fn Coverage.has_verse(self, text: Size, verse: Verse) -> Bool {
  claim result == @includes(text, verse)

  span = verse.positions else return false
  for position in span.first..span.last + 1 {
    if not @has(Unit { text, position }) { return false }
  }

  true
}

pub fn Coverage.has_part_of(self, text: Size, verse: Verse) -> Bool {
  claim result == any position: Int { verse.touches(position) and @has(Unit { text, position }) }

  text < @by_text.size and verse.touches_any(@by_text[text])
}

pub fn Coverage.union(parts: [Coverage]) -> Coverage {
  claim every unit: Unit {
    result.has(unit) == any part in parts { part.has(unit) }
  }

  var whole = Coverage {}
  for part in parts { whole.add_all(part) }
  whole
}

pub fn Coverage.add_all(edit self, other: Coverage) {
  claim every unit: Unit { @has(unit) == ((old self).has(unit) or other.has(unit)) }

  for text, positions in other.by_text {
    invariant text <= @by_text.size

    if text < @by_text.size { @by_text[text].add_all(positions) } else { @by_text.push(positions) }
  }
}

pub fn Coverage.remove_all(edit self, other: Coverage) {
  claim every unit: Unit { @has(unit) == ((old self).has(unit) and not other.has(unit)) }

  for text in 0..@texts_shared(other) { @by_text[text].remove_all(other.by_text[text]) }
}

pub fn Coverage.overlaps(self, other: Coverage) -> Bool {
  claim result == any unit: Unit { @has(unit) and other.has(unit) }

  for text in 0..@texts_shared(other) {
    prove every position: Int {
      if @by_text[text].has(position) and other.by_text[text].has(position) {
        @has(Unit { text, position }) and other.has(Unit { text, position })
      }
    }

    if @by_text[text].has_any(other.by_text[text]) { return true }
  }

  false
}

pub fn Coverage.count_shared(self, other: Coverage) -> Int {
  var count = 0
  for text in 0..@texts_shared(other) { count += @by_text[text].count_shared(other.by_text[text]) }
  count
}

// A text past the end of `by_text` has no positions.
fn Coverage.texts_shared(self, other: Coverage) -> Int { min(@by_text.size, other.by_text.size) }
