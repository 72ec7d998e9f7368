// Which verses of a passage some volumes cover in one text, and what each of them gives toward
// that. Each step goes through one volume's verses, and not through the passage or the others.
import bitset { BitSet }
import ./holdings { Volume }
import ./numbering { Verse }
import ./passage { Passage }
import ./position_supply {
  PositionSupply, can_read, completes, have_one_map_per_edition, is_supplied,
}
import ./tally { Tally }

// Whether the volumes that are taken have, between them, all of a verse of the cited edition.
pub spec fn covers(
  volumes: [Volume],
  is_taken: [Bool],
  cited: Str,
  text: Str,
  verse: Verse,
) -> Bool {
  verse.positions is not none
    and (can_read(volumes, is_taken, cited, text, verse.at) or every position: Size {
      if verse.touches(position) { is_supplied(volumes, is_taken, cited, text, position) }
    })
}

// Leaving the cited edition out of the supply loses nothing. A verse is covered if each of its
// positions is complete in any edition at all.
pub proof fn every_edition_counts(
  volumes: [Volume],
  is_taken: [Bool],
  cited: Str,
  text: Str,
  verse: Verse,
) {
  require every volume in volumes {
    volume.edition != cited or volume.holding.numbering.verses.has(verse)
  }

  require verse.positions is not none,
    every position: Size {
      if verse.touches(position) {
        any like in volumes { completes(volumes, is_taken, like, text, position) }
      }
    }

  claim covers(volumes, is_taken, cited, text, verse)
}

pub proof fn more_volumes_lose_nothing(
  volumes: [Volume],
  fewer: [Bool],
  more: [Bool],
  cited: Str,
  text: Str,
  verse: Verse,
) {
  require fewer.size == more.size,
    every i, is_taken in fewer {
      if is_taken { more[i] }
    }

  claim if covers(volumes, fewer, cited, text, verse) { covers(volumes, more, cited, text, verse) }
}

// Whether a volume's verse `own` counts toward a cited verse. In the cited edition it has to be
// that very verse. In any other, it has to share a position with it that the taken volumes
// complete.
pub spec fn gives(
  volumes: [Volume],
  is_taken: [Bool],
  cited: Str,
  text: Str,
  volume: Volume,
  own: Verse,
  verse: Verse,
) -> Bool {
  volume.holding.can_read(text, own.at)
    and if volume.edition == cited {
      own.at == verse.at
    } else {
      any position: Size {
        own.touches(position)
          and verse.touches(position)
          and completes(volumes, is_taken, volume, text, position)
      }
    }
}

pub type TextCover {
  pub readonly passage: read Passage,
  pub readonly supply: PositionSupply,  // The volumes, and what those of the other editions have.

  // The indexes of the cited verses that can be read in each volume, if it's of the cited edition.
  pub readonly cited_in: List<List<Size>>,

  readers: Tally<Int>,  // The taken volumes that have each of those.
}
  claim @supply.cited == @passage.edition and @cited_in.size == @supply.volumes.size
  claim every i, volume in @supply.volumes {
    are_cited_in(@cited_in[i], volume, @passage, @supply.text)
  }
  claim are_readers(@readers, @cited_in, @supply.is_taken)

spec fn are_cited_in(indexes: [Size], volume: Volume, passage: Passage, text: Str) -> Bool {
  tally.are_rising(indexes) and every v: Size {
    indexes.has(v)
      == (volume.edition == passage.edition
        and v < passage.verses.size
        and volume.holding.has(text, passage.verses[v].at))
  }
}

spec fn are_readers(readers: Tally<Int>, cited_in: [List<Size>], is_taken: [Bool]) -> Bool {
  every v: Size {
    every i: Int {
      readers.has(v, i)
        == (0 <= i < min(cited_in.size, is_taken.size) and is_taken[i] and cited_in[i].has(v))
    }
  }
}

pub spec fn TextCover.is_of(
  self,
  passage: Passage,
  volumes: [Volume],
  is_taken: [Bool],
  text: Str,
) -> Bool {
  identical(@passage, passage)
    and identical(@supply.volumes, volumes)
    and @supply.is_taken == is_taken
    and @supply.text == text
}

pub spec fn TextCover.covers(self, verse: Verse) -> Bool {
  covers(@supply.volumes, @supply.is_taken, @passage.edition, @supply.text, verse)
}

pub spec fn TextCover.is_coverage(self, is_covered: [Bool]) -> Bool {
  is_covered.size == @passage.verses.size
    and every v, verse in @passage.verses { is_covered[v] == @covers(verse) }
}

pub spec fn TextCover.gives(self, volume: Volume, own: Verse, verse: Verse) -> Bool {
  gives(@supply.volumes, @supply.is_taken, @passage.edition, @supply.text, volume, own, verse)
}

pub fn TextCover.of(passage: Passage, volumes: [Volume], is_taken: [Bool], text: Str) -> TextCover {
  proved require is_taken.size == volumes.size and have_one_map_per_edition(volumes)
  claim result.is_of(passage, volumes, is_taken, text)

  others = PositionSupply.of(volumes, is_taken, passage.edition, text)
  cited_in = List.filled_by(volumes.size, i => cited_verses(others, i, passage))
  var readers = Tally<Int>()
  for i, verses in cited_in {
    invariant are_readers(readers, cited_in[..i], is_taken)

    if is_taken[i] { readers.add_all(verses, i) }
  }

  TextCover { passage, supply: others, cited_in, readers }
}

fn cited_verses(others: PositionSupply, i: Size, passage: Passage) -> List<Size> {
  proved require i < others.volumes.size
  claim are_cited_in(result, others.volumes[i], passage, others.text)

  if others.volumes[i].edition != passage.edition { return [] }
  verses = others.volumes[i].holding.numbering.verses
  var cited = BitSet()
  for done, w in others.readable[i] {
    invariant every v: Size {
      cited.has(v)
        == (v < passage.verses.size and any earlier in others.readable[i][..done] {
          verses[earlier].at == passage.verses[v].at
        })
    }

    if passage.index_of(verses[w].at) is some(v) { cited.add(v) }
  }

  cited.list()
}

fn TextCover.has_in_cited_edition(self, v: Size) -> Bool {
  proved require v < @passage.verses.size
  claim result == can_read(
    @supply.volumes,
    @supply.is_taken,
    @passage.edition,
    @supply.text,
    @passage.verses[v].at,
  )

  @readers.anyone_has(v)
}

// Returns whether each verse of the passage is covered.
pub fn TextCover.covered(self) -> List<Bool> {
  claim @is_coverage(result)

  List.filled_by(@passage.verses.size, v => {
    verse = @passage.verses[v]
    verse.positions is not none and (@has_in_cited_edition(v) or @supply.has_all_of(verse))
  })
}

// Whether a verse is covered, and wouldn't be without the volume at an index.
pub spec fn TextCover.loses(self, i: Size, verse: Verse) -> Bool {
  i < @supply.is_taken.size
    and @covers(verse)
    and not covers(
      @supply.volumes,
      @supply.is_taken.with_item_at(i, false),
      @passage.edition,
      @supply.text,
      verse,
    )
}

// Returns the indexes of the verses that would be lost without the volume at an index.
pub fn TextCover.lost_without(self, i: Size, is_covered: [Bool]) -> List<Size> {
  proved require i < @supply.volumes.size and @supply.is_taken[i] and @is_coverage(is_covered)
  claim tally.are_rising(result)
  claim every v: Size {
    result.has(v) == (v < @passage.verses.size and @loses(i, @passage.verses[v]))
  }

  spec rest = @supply.is_taken.with_item_at(i, false)
  spec volumes = @supply.volumes
  proof position_supply.only_its_edition_loses(volumes, @supply.is_taken, @supply.text, i)
  var lost = BitSet()
  if @supply.volumes[i].edition == @passage.edition {
    prove every position: Size {
      is_supplied(volumes, rest, @passage.edition, @supply.text, position)
        == is_supplied(volumes, @supply.is_taken, @passage.edition, @supply.text, position)
    }

    for done, v in @cited_in[i] {
      invariant every u: Size {
        lost.has(u) == (@cited_in[i][..done].has(u) and @loses(i, @passage.verses[u]))
      }

      if is_covered[v] and @alone_reads(i, v) and not @supply.has_all_of(@passage.verses[v]) {
        lost.add(v)
      }
    }

    return lost.list()
  }

  positions = @supply.lost_without(i)
  prove every verse in @passage.verses {
    @loses(i, verse)
      == (@rests_on_others(verse) and any position in positions { verse.touches(position) })
  }

  for done, position in positions {
    invariant every v: Size {
      lost.has(v)
        == (v < @passage.verses.size
          and @rests_on_others(@passage.verses[v])
          and any earlier in positions[..done] { @passage.verses[v].touches(earlier) })
    }

    @add_resting_on(position, is_covered, edit lost)
  }

  lost.list()
}

// Whether a verse is covered, but can't be read in the cited edition.
spec fn TextCover.rests_on_others(self, verse: Verse) -> Bool {
  @covers(verse)
    and not can_read(@supply.volumes, @supply.is_taken, @passage.edition, @supply.text, verse.at)
}

fn TextCover.add_resting_on(self, position: Size, is_covered: [Bool], edit verses: BitSet) {
  proved require @is_coverage(is_covered)
  claim every v: Size {
    verses.has(v)
      == ((old verses).has(v)
        or (v < @passage.verses.size
          and @passage.verses[v].touches(position)
          and @rests_on_others(@passage.verses[v])))
  }

  at_position = @passage.verses_at(position)
  for done, v in at_position {
    invariant every u: Size {
      verses.has(u)
        == ((old verses).has(u)
          or (at_position[..done].has(u) and @rests_on_others(@passage.verses[u])))
    }

    if is_covered[v] and not @has_in_cited_edition(v) { verses.add(v) }
  }
}

fn TextCover.alone_reads(self, i: Size, v: Size) -> Bool {
  proved require i < @supply.volumes.size and @supply.is_taken[i] and @cited_in[i].has(v)
  claim v < @passage.verses.size
    and result == not can_read(
      @supply.volumes,
      @supply.is_taken.with_item_at(i, false),
      @passage.edition,
      @supply.text,
      @passage.verses[v].at,
    )

  @readers.alone_has(v, i)
}

pub spec fn TextCover.is_without(self, i: Size, before: TextCover) -> Bool {
  i < before.supply.is_taken.size
    and @is_of(
      before.passage,
      before.supply.volumes,
      before.supply.is_taken.with_item_at(i, false),
      before.supply.text,
    )
}

pub fn TextCover.remove(edit self, i: Size) {
  proved require i < @supply.volumes.size and @supply.is_taken[i]
  claim @is_without(i, old self)

  @readers.remove_all(@cited_in[i], i)
  @supply.remove(i)
}

// Returns the indexes of the cited verses that one of a volume's readable verses counts toward.
pub fn TextCover.served_by_verse(self, i: Size, w: Size) -> List<Size> {
  proved require i < @supply.volumes.size and @supply.volumes[i].holding.has_verse(@supply.text, w)
  claim every v: Size {
    result.has(v)
      == (v < @passage.verses.size
        and @gives(
          @supply.volumes[i],
          @supply.volumes[i].holding.numbering.verses[w],
          @passage.verses[v],
        ))
  }

  volume = @supply.volumes[i]
  own = volume.holding.numbering.verses[w]
  var served = List<Size>()
  if volume.edition == @passage.edition {
    if @passage.index_of(own.at) is some(v) { served.push(v) }
  } else if own.positions is some(span) {
    for position in span.first..span.last + 1 {
      invariant every v: Size {
        served.has(v)
          == (v < @passage.verses.size and any earlier in span.first..position {
            @passage.verses[v].touches(earlier)
              and completes(@supply.volumes, @supply.is_taken, volume, @supply.text, earlier)
          })
      }

      if @supply.completes(i, position) { served.extend(@passage.verses_at(position)) }
    }
  }

  served
}

// Returns the same for all of a volume's verses, with each index once.
pub fn TextCover.served_by_volume(self, i: Size) -> List<Size> {
  proved require i < @supply.volumes.size
  claim tally.are_rising(result)
  claim every v: Size {
    result.has(v)
      == (v < @passage.verses.size and any own in @supply.volumes[i].holding.numbering.verses {
        @gives(@supply.volumes[i], own, @passage.verses[v])
      })
  }

  if @supply.volumes[i].edition == @passage.edition { return @cited_in[i] }
  spec volume = @supply.volumes[i]
  var served = BitSet()
  for done, w in @supply.readable[i] {
    invariant every v: Size {
      served.has(v)
        == (v < @passage.verses.size and any earlier in @supply.readable[i][..done] {
          @gives(volume, volume.holding.numbering.verses[earlier], @passage.verses[v])
        })
    }

    add_each(edit served, @served_by_verse(i, w))
  }

  prove every w, own in volume.holding.numbering.verses {
    if volume.holding.can_read(@supply.text, own.at) { @supply.readable[i].has(w) }
  }

  served.list()
}

fn add_each(edit set: BitSet, numbers: [Size]) {
  claim every n: Size { set.has(n) == ((old set).has(n) or numbers.has(n)) }

  for number in numbers { set.add(number) }
}
