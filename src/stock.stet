// Which verses of a passage some volumes cover in one text, and what each of them gives toward
// that. Each step goes through one volume's verses, and not through the passage or the others.
import bitset { BitSet }
import ./holdings { Volume }
import ./numbering { Verse }
import ./passage { Passage }
import ./supply { Supply, can_read, completes, have_one_map_per_edition, is_supplied }
import ./tally { Tally }

// Whether the volumes that are taken have, between them, all of a verse of the cited edition.
pub spec fn covers(
  volumes: [Volume],
  is_taken: [Bool],
  cited: Str,
  text: Str,
  verse: Verse,
) -> Bool {
  verse.positions is not none
    and (can_read(volumes, is_taken, cited, text, verse.at) or every position: Size {
      if verse.touches(position) { is_supplied(volumes, is_taken, cited, text, position) }
    })
}

// Whether a volume's verse `own` counts toward a cited verse. In the cited edition it has to be
// that very verse. In any other, it has to share a position with it that the taken volumes
// complete.
pub spec fn gives(
  volumes: [Volume],
  is_taken: [Bool],
  cited: Str,
  text: Str,
  volume: Volume,
  own: Verse,
  verse: Verse,
) -> Bool {
  volume.holding.can_read(text, own.at)
    and if volume.edition == cited {
      own.at == verse.at
    } else {
      any position: Size {
        own.touches(position)
          and verse.touches(position)
          and completes(volumes, is_taken, volume, text, position)
      }
    }
}

pub type Stock {
  // The indexes of the verses that can be read in each volume. They're in the passage if it's of
  // the cited edition, and otherwise in its own numbering.
  pub readonly readable: List<List<Size>>,

  cited: Tally<Int>,  // The volumes of the cited edition that can read each verse of the passage.
  supply: Supply,     // What the other editions have.
}

spec fn are_cited_in(indexes: [Size], volume: Volume, passage: Passage, text: Str) -> Bool {
  tally.are_rising(indexes)
    and every v: Size { indexes.has(v) == is_cited_reader(passage, volume, text, v) }
}

spec fn is_cited_reader(passage: Passage, volume: Volume, text: Str, v: Size) -> Bool {
  volume.edition == passage.edition
    and v < passage.verses.size
    and volume.holding.has(text, passage.verses[v].at)
}

pub spec fn Stock.is_of(
  self,
  passage: Passage,
  volumes: [Volume],
  is_taken: [Bool],
  text: Str,
) -> Bool {
  supply.are_all_readable(@readable, volumes, passage.edition, text)
    and (every i, volume in volumes {
      volume.edition != passage.edition or are_cited_in(@readable[i], volume, passage, text)
    })
    and is_taken.size == volumes.size
    and have_one_map_per_edition(volumes)
    and @supply.is_of(volumes, is_taken, passage.edition, text)
    and every v: Size {
      every i: Int {
        @cited.has(v, i)
          == (0 <= i < volumes.size
            and is_taken[i]
            and is_cited_reader(passage, volumes[i], text, v))
      }
    }
}

fn readable_in(volume: Volume, passage: Passage, text: Str) -> List<Size> {
  claim if volume.edition == passage.edition {
    are_cited_in(result, volume, passage, text)
  } else {
    volume.holding.are_readable(text, result)
  }

  own = volume.holding.readable_verses(text)
  if volume.edition != passage.edition { return own }
  BitSet.of(own.filter_map(w => passage.index_of(volume.holding.numbering.verses[w].at))).list()
}

pub fn Stock.of(passage: Passage, volumes: [Volume], is_taken: [Bool], text: Str) -> Stock {
  proved require is_taken.size == volumes.size and have_one_map_per_edition(volumes)
  claim result.is_of(passage, volumes, is_taken, text)

  readable = volumes.map(volume => readable_in(volume, passage, text))
  var cited = Tally<Int>()
  for i, volume in volumes {
    if is_taken[i] and volume.edition == passage.edition { cited.add_all(readable[i], i) }
  }

  others = Supply.of(volumes, is_taken, passage.edition, text, readable)
  Stock { readable, cited, supply: others }
}

pub spec fn is_row(
  is_covered: [Bool],
  passage: Passage,
  volumes: [Volume],
  is_taken: [Bool],
  text: Str,
) -> Bool {
  is_covered.size == passage.verses.size and every v, verse in passage.verses {
    is_covered[v] == covers(volumes, is_taken, passage.edition, text, verse)
  }
}

// Returns whether each verse of the passage is covered.
pub fn Stock.covered(self, passage: Passage) -> List<Bool> {
  List.filled_by(passage.verses.size, v => {
    verse = passage.verses[v]
    verse.positions is not none and (@cited.anyone_has(v) or @supply.has_all_of(verse))
  })
}

// Whether a covered verse would be lost without this volume.
pub fn Stock.needs(self, i: Int, volume: Volume, passage: Passage, is_covered: [Bool]) -> Bool {
  if volume.edition == passage.edition {
    return @readable[i].any(v => {
      is_covered[v] and @cited.alone_has(v, i) and not @supply.has_all_of(passage.verses[v])
    })
  }

  @supply.lost_without(i, volume, @readable[i]).any(position => {
    passage.verses_at(position).any(v => is_covered[v] and not @cited.anyone_has(v))
  })
}

pub fn Stock.remove(edit self, i: Int, volume: Volume, passage: Passage) {
  if volume.edition == passage.edition {
    @cited.remove_all(@readable[i], i)
  } else {
    @supply.remove(i, volume, @readable[i])
  }
}

// Returns the indexes of the cited verses that a volume's readable verse counts toward.
pub fn Stock.served_by(self, volume: Volume, own: Verse, passage: Passage) -> List<Size> {
  var served = List<Size>()
  if volume.edition == passage.edition {
    if passage.index_of(own.at) is some(v) { served.push(v) }
  } else if own.positions is some(span) {
    for position in span.first..span.last + 1 {
      if @supply.has_from(volume.edition, position) { served.extend(passage.verses_at(position)) }
    }
  }

  served
}

// Returns the same for all of a volume's verses, with each index once.
pub fn Stock.served_by_volume(self, i: Int, volume: Volume, passage: Passage) -> List<Size> {
  if volume.edition == passage.edition { return @readable[i] }
  var served = BitSet()
  for w in @readable[i] {
    for v in @served_by(volume, volume.holding.numbering.verses[w], passage) { served.add(v) }
  }

  served.list()
}
