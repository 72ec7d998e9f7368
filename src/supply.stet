// Which positions of one text some volumes supply between them, edition by edition. The edition
// that's cited is left out, since its volumes count by their verses.
import bitset { BitSet }
import ./citation { Ref }
import ./holdings { Volume }
import ./numbering { Verse }
import ./tally { Tally }

// Whether a verse of an edition can be read in one of that edition's volumes that are taken.
pub spec fn can_read(
  volumes: [Volume],
  is_taken: [Bool],
  edition: Str,
  text: Str,
  at: Ref,
) -> Bool {
  any i in 0..min(volumes.size, is_taken.size) {
    is_taken[i] and volumes[i].edition == edition and volumes[i].holding.has(text, at)
  }
}

// Whether the edition of the volume `like` puts verses at a position, and all of those can be read.
pub spec fn completes(
  volumes: [Volume],
  is_taken: [Bool],
  like: Volume,
  text: Str,
  position: Int,
) -> Bool {
  (any verse in like.holding.numbering.verses { verse.touches(position) })
    and every verse in like.holding.numbering.verses {
      if verse.touches(position) { can_read(volumes, is_taken, like.edition, text, verse.at) }
    }
}

// Whether any one edition does that, apart from the one that's cited.
pub spec fn is_supplied(
  volumes: [Volume],
  is_taken: [Bool],
  cited: Str,
  text: Str,
  position: Int,
) -> Bool {
  any like in volumes {
    like.edition != cited and completes(volumes, is_taken, like, text, position)
  }
}

pub spec fn have_one_map_per_edition(volumes: [Volume]) -> Bool {
  every a in volumes {
    every b in volumes {
      if a.edition == b.edition { a.holding.numbering.verses == b.holding.numbering.verses }
    }
  }
}

// For each edition, the volumes that can read each of its verses. Both go by their indexes.
type Readers = Map<Text, Tally<Int>>

pub type Supply {
  readers: Readers,
  whole: Map<Text, Set<Size>>,  // The positions that each edition completes.
  suppliers: Tally<Text>,       // The editions that complete each position.
}

spec fn is_reader(readers: Readers, edition: Str, w: Size, i: Int) -> Bool {
  readers.get(edition) is some(tally) and tally.has(w, i)
}

spec fn are_readers(
  readers: Readers,
  volumes: [Volume],
  is_taken: [Bool],
  cited: Str,
  text: Str,
) -> Bool {
  every edition: Text {
    every w: Size {
      every i: Int {
        is_reader(readers, edition, w, i)
          == (0 <= i < min(volumes.size, is_taken.size)
            and is_taken[i]
            and edition != cited
            and volumes[i].edition == edition
            and volumes[i].holding.has_verse(text, w))
      }
    }
  }
}

pub fn Supply.has_from(self, edition: Str, position: Size) -> Bool {
  @whole.get(edition) is some(positions) and positions.has(position)
}

spec fn Supply.counts_its_editions(self) -> Bool {
  every edition: Text {
    every position: Size {
      @suppliers.has(position, edition) == @has_from(edition, position)
    }
  }
}

pub spec fn Supply.is_of(self, volumes: [Volume], is_taken: [Bool], cited: Str, text: Str) -> Bool {
  are_readers(@readers, volumes, is_taken, cited, text)
    and @counts_its_editions()
    and every edition: Text {
      every position: Size {
        @has_from(edition, position)
          == (edition != cited and any like in volumes {
            like.edition == edition and completes(volumes, is_taken, like, text, position)
          })
      }
    }
}

pub spec fn are_all_readable(
  readable: [List<Size>],
  volumes: [Volume],
  cited: Str,
  text: Str,
) -> Bool {
  readable.size == volumes.size and every i, volume in volumes {
    volume.edition == cited or volume.holding.are_readable(text, readable[i])
  }
}

pub fn Supply.of(
  volumes: [Volume],
  is_taken: [Bool],
  cited: Str,
  text: Str,
  readable: [List<Size>],
) -> Supply {
  proved require is_taken.size == volumes.size and have_one_map_per_edition(volumes)
  proved require are_all_readable(readable, volumes, cited, text)
  claim result.is_of(volumes, is_taken, cited, text)

  var supply = Supply {
    readers: readers_of(volumes, is_taken, cited, text, readable),
    whole: Map(),
    suppliers: Tally(),
  }

  for volume in volumes {
    if supply.whole.has(volume.edition) { continue }
    readers = supply.readers.get(volume.edition) else continue
    positions = whole_positions(volume.holding.numbering.verses, readers).list()
    supply.suppliers.add_all(positions, volume.edition)
    supply.whole[volume.edition] = Set.of(positions)
  }

  supply
}

fn readers_of(
  volumes: [Volume],
  is_taken: [Bool],
  cited: Str,
  text: Str,
  readable: [List<Size>],
) -> Readers {
  proved require is_taken.size == volumes.size
  proved require are_all_readable(readable, volumes, cited, text)
  claim are_readers(result, volumes, is_taken, cited, text)

  var readers = Readers()
  for i, volume in volumes {
    if is_taken[i] and volume.edition != cited and not readable[i].is_empty() {
      readers.get_or_insert(volume.edition, Tally()).add_all(readable[i], i)
    }
  }

  readers
}

// Returns the positions that have verses, all of which have readers.
fn whole_positions(verses: [Verse], readers: Tally<Int>) -> BitSet {
  claim every position: Int {
    result.has(position)
      == ((any verse in verses { verse.touches(position) }) and every w, verse in verses {
        if verse.touches(position) {
          any i: Int { readers.has(w, i) }
        }
      })
  }

  var found = BitSet(), incomplete = BitSet()
  for w, verse in verses {
    invariant every position: Int {
      found.has(position) == any earlier in 0..w {
        verses[earlier].touches(position) and any i: Int { readers.has(earlier, i) }
      }
    }

    invariant every position: Int {
      incomplete.has(position) == any earlier in 0..w {
        verses[earlier].touches(position) and not any i: Int { readers.has(earlier, i) }
      }
    }

    span = verse.positions else continue
    edit set = if readers.anyone_has(w) { found } else { incomplete }
    holdings.add_between(edit set, span.first, span.last + 1)
  }

  found.remove_all(incomplete)
  found
}

pub fn Supply.has_all_of(self, verse: Verse) -> Bool {
  span = verse.positions else return false
  for position in span.first..span.last + 1 {
    if not @suppliers.anyone_has(position) { return false }
  }

  true
}

// Returns the positions that a volume's edition completes only with its help.
fn Supply.resting_on(self, i: Int, volume: Volume, readable: [Size]) -> List<Size> {
  readers = @readers.get(volume.edition) else return []
  var resting = BitSet()
  for w in readable {
    if readers.alone_has(w, i) and volume.holding.numbering.verses[w].positions is some(span) {
      holdings.add_between(edit resting, span.first, span.last + 1)
    }
  }

  resting.list().filter(position => @has_from(volume.edition, position))
}

// Returns the positions that no edition would supply without this volume.
pub fn Supply.lost_without(self, i: Int, volume: Volume, readable: [Size]) -> List<Size> {
  resting = @resting_on(i, volume, readable)
  resting.filter(position => @suppliers.alone_has(position, volume.edition))
}

pub fn Supply.remove(edit self, i: Int, volume: Volume, readable: [Size]) {
  resting = @resting_on(i, volume, readable)
  if edit @readers.get(volume.edition) is some(readers) { readers.remove_all(readable, i) }
  if edit @whole.get(volume.edition) is some(whole) {
    for position in resting { whole.swap_remove(position) }
  }

  @suppliers.remove_all(resting, volume.edition)
}
