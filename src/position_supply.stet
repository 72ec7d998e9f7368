// Which positions of one text some volumes supply between them, edition by edition. The edition
// that's cited is left out, since its volumes count by their verses.
import bitset { BitSet }
import ./citation { Ref }
import ./holdings { Volume }
import ./numbering { Verse }
import ./tally { Tally }

// Whether a verse of an edition can be read in one of that edition's volumes that are taken.
pub spec fn can_read(
  volumes: [Volume],
  is_taken: [Bool],
  edition: Str,
  text: Str,
  at: Ref,
) -> Bool {
  any i in 0..min(volumes.size, is_taken.size) {
    is_taken[i] and volumes[i].edition == edition and volumes[i].holding.has(text, at)
  }
}

// Whether the edition of the volume `like` puts verses at a position, and all of those can be read.
pub spec fn completes(
  volumes: [Volume],
  is_taken: [Bool],
  like: Volume,
  text: Str,
  position: Int,
) -> Bool {
  (any verse in like.holding.numbering.verses { verse.touches(position) })
    and every verse in like.holding.numbering.verses {
      if verse.touches(position) { can_read(volumes, is_taken, like.edition, text, verse.at) }
    }
}

// Whether any one edition does that, apart from the one that's cited.
pub spec fn is_supplied(
  volumes: [Volume],
  is_taken: [Bool],
  cited: Str,
  text: Str,
  position: Int,
) -> Bool {
  any like in volumes {
    like.edition != cited and completes(volumes, is_taken, like, text, position)
  }
}

pub spec fn have_one_map_per_edition(volumes: [Volume]) -> Bool {
  every a in volumes {
    every b in volumes {
      if a.edition == b.edition { a.holding.numbering.verses == b.holding.numbering.verses }
    }
  }
}

// For each edition, the volumes that can read each of its verses. Both go by their indexes.
type Readers = Map<Text, Tally<Int>>

// For each edition, the positions that it completes.
type Whole = Map<Text, Set<Size>>

pub type PositionSupply {
  pub readonly volumes: [Volume],
  pub readonly is_taken: List<Bool>,
  pub readonly cited: Str,
  pub readonly text: Str,
  // Each volume's verses, by their indexes in its numbering.
  pub readonly readable: List<List<Size>>,
  readers: Readers,
  whole: Whole,
  suppliers: Tally<Text>,  // The editions that complete each position.
}
  claim @is_taken.size == @volumes.size and have_one_map_per_edition(@volumes)
  claim are_all_readable(@readable, @volumes, @text)
  claim are_readers(@readers, @volumes, @is_taken, @cited, @text)
  claim are_whole(@whole, @volumes, @is_taken, @cited, @text)
  claim are_suppliers(@suppliers, @whole)

spec fn are_all_readable(readable: [List<Size>], volumes: [Volume], text: Str) -> Bool {
  readable.size == volumes.size
    and every i, volume in volumes { volume.holding.are_readable(text, readable[i]) }
}

spec fn is_reader(readers: Readers, edition: Str, w: Size, i: Int) -> Bool {
  readers.get(edition) is some(tally) and tally.has(w, i)
}

spec fn are_readers(
  readers: Readers,
  volumes: [Volume],
  is_taken: [Bool],
  cited: Str,
  text: Str,
) -> Bool {
  every edition: Text {
    every w: Size {
      every i: Int {
        is_reader(readers, edition, w, i)
          == (0 <= i < min(volumes.size, is_taken.size)
            and is_taken[i]
            and edition != cited
            and volumes[i].edition == edition
            and volumes[i].holding.has_verse(text, w))
      }
    }
  }
}

fn is_whole(whole: Whole, edition: Str, position: Size) -> Bool {
  whole.get(edition) is some(positions) and positions.has(position)
}

spec fn are_whole(
  whole: Whole,
  volumes: [Volume],
  is_taken: [Bool],
  cited: Str,
  text: Str,
) -> Bool {
  (every edition: Text {
    if whole.has(edition) {
      any like in volumes { like.edition == edition }
    }
  })
    and every like in volumes {
      every position: Size {
        is_whole(whole, like.edition, position)
          == (like.edition != cited and completes(volumes, is_taken, like, text, position))
      }
    }
}

spec fn are_suppliers(suppliers: Tally<Text>, whole: Whole) -> Bool {
  every edition: Text {
    every position: Size {
      suppliers.has(position, edition) == is_whole(whole, edition, position)
    }
  }
}

// An edition completes a position if each of its verses there has a reader.
spec fn has_readers(readers: Readers, like: Volume, position: Size) -> Bool {
  (any verse in like.holding.numbering.verses { verse.touches(position) })
    and every w, verse in like.holding.numbering.verses {
      if verse.touches(position) {
        any i: Int { is_reader(readers, like.edition, w, i) }
      }
    }
}

proof fn readers_complete(
  readers: Readers,
  volumes: [Volume],
  is_taken: [Bool],
  cited: Str,
  text: Str,
  like: Volume,
) {
  require is_taken.size == volumes.size,
    have_one_map_per_edition(volumes),
    any volume in volumes { identical(volume, like) }
  require are_readers(readers, volumes, is_taken, cited, text)
  claim every position: Size {
    has_readers(readers, like, position)
      == (like.edition != cited and completes(volumes, is_taken, like, text, position))
  }

  prove every w, verse in like.holding.numbering.verses {
    (any i: Int { is_reader(readers, like.edition, w, i) })
      == (like.edition != cited and can_read(volumes, is_taken, like.edition, text, verse.at))
  }
}

pub fn PositionSupply.of(
  volumes: [Volume],
  is_taken: [Bool],
  cited: Str,
  text: Str,
) -> PositionSupply {
  proved require is_taken.size == volumes.size and have_one_map_per_edition(volumes)
  claim identical(result.volumes, volumes) and result.is_taken == is_taken
  claim result.cited == cited and result.text == text

  readable = volumes.map(volume => volume.holding.readable_verses(text))
  readers = readers_of(volumes, is_taken, cited, text, readable)
  (whole, suppliers) = completed_by(readers, volumes)
  prove every like in volumes {
    every position: Size {
      has_readers(readers, like, position)
        == (like.edition != cited and completes(volumes, is_taken, like, text, position))
    }
  } by {
    readers_complete(readers, volumes, is_taken, cited, text, like)
  }

  PositionSupply { volumes, is_taken, cited, text, readable, readers, whole, suppliers }
}

fn readers_of(
  volumes: [Volume],
  is_taken: [Bool],
  cited: Str,
  text: Str,
  readable: [List<Size>],
) -> Readers {
  proved require is_taken.size == volumes.size and are_all_readable(readable, volumes, text)
  claim are_readers(result, volumes, is_taken, cited, text)

  var readers = Readers()
  for i, volume in volumes {
    if is_taken[i] and volume.edition != cited and not readable[i].is_empty() {
      readers.get_or_insert(volume.edition, Tally()).add_all(readable[i], i)
    }
  }

  readers
}

fn completed_by(readers: Readers, volumes: [Volume]) -> (Whole, Tally<Text>) {
  proved require have_one_map_per_edition(volumes)
  claim are_suppliers(result.1, result.0)
  claim every edition: Text {
    if result.0.has(edition) {
      any like in volumes { like.edition == edition }
    }
  }

  claim every like in volumes {
    every position: Size {
      is_whole(result.0, like.edition, position) == has_readers(readers, like, position)
    }
  }

  var whole = Whole(), suppliers = Tally<Text>()
  for done, volume in volumes {
    invariant are_suppliers(suppliers, whole)
    invariant every edition: Text {
      if whole.has(edition) {
        any like in volumes { like.edition == edition }
      }
    }

    invariant every i in 0..done {
      whole.has(volumes[i].edition) or not readers.has(volumes[i].edition)
    }

    invariant every like in volumes {
      every position: Size {
        is_whole(whole, like.edition, position)
          == (whole.has(like.edition) and has_readers(readers, like, position))
      }
    }

    if whole.has(volume.edition) { continue }
    of_edition = readers.get(volume.edition) else continue
    positions = whole_positions(volume.holding.numbering.verses, of_edition).list()
    prove every like in volumes {
      if like.edition == volume.edition {
        every position: Size {
          positions.has(position) == has_readers(readers, like, position)
        }
      }
    }

    suppliers.add_all(positions, volume.edition)
    whole[volume.edition] = Set.of(positions)
  }

  (whole, suppliers)
}

// Returns the positions that have verses, all of which have readers.
fn whole_positions(verses: [Verse], readers: Tally<Int>) -> BitSet {
  claim every position: Int {
    result.has(position)
      == ((any verse in verses { verse.touches(position) }) and every w, verse in verses {
        if verse.touches(position) {
          any i: Int { readers.has(w, i) }
        }
      })
  }

  var found = BitSet(), incomplete = BitSet()
  for w, verse in verses {
    invariant every position: Int {
      found.has(position) == any earlier in 0..w {
        verses[earlier].touches(position) and any i: Int { readers.has(earlier, i) }
      }
    }

    invariant every position: Int {
      incomplete.has(position) == any earlier in 0..w {
        verses[earlier].touches(position) and not any i: Int { readers.has(earlier, i) }
      }
    }

    span = verse.positions else continue
    edit set = if readers.anyone_has(w) { found } else { incomplete }
    holdings.add_between(edit set, span.first, span.last + 1)
  }

  found.remove_all(incomplete)
  found
}

// Whether the edition of the volume at an index completes a position.
pub fn PositionSupply.completes(self, i: Size, position: Size) -> Bool {
  proved require i < @volumes.size and @volumes[i].edition != @cited
  claim result == completes(@volumes, @is_taken, @volumes[i], @text, position)

  is_whole(@whole, @volumes[i].edition, position)
}

fn PositionSupply.has(self, position: Size) -> Bool {
  claim result == is_supplied(@volumes, @is_taken, @cited, @text, position)

  @suppliers.anyone_has(position)
}

pub fn PositionSupply.has_all_of(self, verse: Verse) -> Bool {
  claim result
    == (verse.positions is not none and every position: Size {
      if verse.touches(position) { is_supplied(@volumes, @is_taken, @cited, @text, position) }
    })

  span = verse.positions else return false
  for position in span.first..span.last + 1 {
    if not @has(position) { return false }
  }

  true
}

// Returns the positions that a volume's edition completes only with its help.
fn PositionSupply.resting_on(self, i: Size) -> List<Size> {
  proved require i < @volumes.size and @is_taken[i] and @volumes[i].edition != @cited
  claim tally.are_rising(result) and every position: Size {
    result.has(position)
      == (completes(@volumes, @is_taken, @volumes[i], @text, position)
        and not completes(@volumes, @is_taken.with_item_at(i, false), @volumes[i], @text, position))
  }

  verses = @volumes[i].holding.numbering.verses
  var resting = BitSet()
  for done, w in @readable[i] {
    invariant every position: Size {
      resting.has(position) == any earlier in @readable[i][..done] {
        completes(@volumes, @is_taken, @volumes[i], @text, position)
          and verses[earlier].touches(position)
          and not can_read(
            @volumes,
            @is_taken.with_item_at(i, false),
            @volumes[i].edition,
            @text,
            verses[earlier].at,
          )
      }
    }

    if @alone_reads(i, w) and verses[w].positions is some(span) {
      spec before = resting
      for position in span.first..span.last + 1 {
        invariant every other: Size {
          resting.has(other)
            == (before.has(other)
              or (span.first <= other < position
                and completes(@volumes, @is_taken, @volumes[i], @text, other)))
        }

        if @completes(i, position) { resting.add(position) }
      }
    }
  }

  prove every w, verse in verses {
    if not @readable[i].has(w) {
      can_read(@volumes, @is_taken.with_item_at(i, false), @volumes[i].edition, @text, verse.at)
        == can_read(@volumes, @is_taken, @volumes[i].edition, @text, verse.at)
    }
  }

  resting.list()
}

fn PositionSupply.alone_reads(self, i: Size, w: Size) -> Bool {
  proved require i < @volumes.size and @is_taken[i] and @volumes[i].edition != @cited
  proved require @volumes[i].holding.has_verse(@text, w)
  claim result == not can_read(
    @volumes,
    @is_taken.with_item_at(i, false),
    @volumes[i].edition,
    @text,
    @volumes[i].holding.numbering.verses[w].at,
  )

  prove is_reader(@readers, @volumes[i].edition, w, i)
  @readers[@volumes[i].edition].alone_has(w, i)
}

// Returns the positions that no edition would supply without this volume.
pub fn PositionSupply.lost_without(self, i: Size) -> List<Size> {
  proved require i < @volumes.size and @is_taken[i] and @volumes[i].edition != @cited
  claim every position: Size {
    result.has(position)
      == (is_supplied(@volumes, @is_taken, @cited, @text, position)
        and not is_supplied(@volumes, @is_taken.with_item_at(i, false), @cited, @text, position))
  }

  proof only_its_edition_loses(@volumes, @is_taken, @text, i)
  resting = @resting_on(i)
  var lost = List<Size>()
  for done, position in resting {
    invariant every other: Size {
      lost.has(other)
        == (resting[..done].has(other) and every like in @volumes {
          like.edition == @volumes[i].edition or not is_whole(@whole, like.edition, other)
        })
    }

    if @suppliers.alone_has(position, @volumes[i].edition) { lost.push(position) }
  }

  lost
}

pub proof fn only_its_edition_loses(volumes: [Volume], is_taken: [Bool], text: Str, i: Size) {
  require i < volumes.size, is_taken.size == volumes.size, have_one_map_per_edition(volumes)
  claim every like in volumes {
    every position: Size {
      completes(volumes, is_taken.with_item_at(i, false), like, text, position)
        == (completes(volumes, is_taken, like, text, position)
          and (like.edition != volumes[i].edition
            or completes(volumes, is_taken.with_item_at(i, false), volumes[i], text, position)))
    }
  }
}

pub fn PositionSupply.remove(edit self, i: Size) {
  proved require i < @volumes.size and @is_taken[i]
  claim @is_taken == (old @is_taken).with_item_at(i, false)
  claim identical(@volumes, old @volumes) and @cited == old @cited and @text == old @text

  proof only_its_edition_loses(@volumes, @is_taken, @text, i)
  edition = @volumes[i].edition
  if edition != @cited {
    resting = @resting_on(i)
    if edit @readers.get(edition) is some(readers) { readers.remove_all(@readable[i], i) }
    remove_whole(edit @whole, edition, resting)
    @suppliers.remove_all(resting, edition)
  }

  @is_taken[i] = false
}

fn remove_whole(edit whole: Whole, edition: Str, positions: [Size]) {
  claim every other: Text {
    whole.has(other) == (old whole).has(other) and every position: Size {
      is_whole(whole, other, position)
        == (is_whole(old whole, other, position)
          and not (other == edition and positions.has(position)))
    }
  }

  // Set.remove_all would go through all of the edition's positions, for each volume.
  edit of_edition = whole.get(edition) else return
  spec before = of_edition
  for done, position in positions {
    invariant every other: Size {
      of_edition.has(other) == (before.has(other) and not positions[..done].has(other))
    }

    of_edition.swap_remove(position)
  }
}
