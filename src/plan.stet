// Decides which volumes to suggest for a passage, and which text each of its verses is given in.
import ./choosing/ranking
import ./holdings { Volume }
import ./passage { Passage }
import ./position_supply { have_one_map_per_edition }
import ./text_cover
import ./wish_cover { WishCover }
import ./wishes { Wish, meets }

pub data Plan {
  is_chosen: List<Bool>,         // For each volume.
  wish_covers: List<WishCover>,  // What the chosen volumes have for each wish.
  given: List<List<Size?>>,      // For each wish and each verse, the index of a candidate.
}

pub spec fn availability(volumes: [Volume]) -> [Bool] { volumes.map(volume => volume.is_available) }

// Whether the taken volumes cover just what all of the available ones do.
pub spec fn is_enough(
  passage: Passage,
  wishes: [Wish],
  volumes: [Volume],
  is_taken: [Bool],
) -> Bool {
  every wish in wishes {
    every verse in passage.verses {
      meets(volumes, is_taken, passage.edition, wish, verse)
        == meets(volumes, availability(volumes), passage.edition, wish, verse)
    }
  }
}

pub spec fn Plan.is_for(self, passage: Passage, wishes: [Wish], volumes: [Volume]) -> Bool {
  @is_chosen.size == volumes.size
    and are_pools(@wish_covers, passage, wishes, volumes, @is_chosen)
    and @given.size == @wish_covers.size
    and every wish_index, of_wish in @wish_covers { of_wish.are_given(@given[wish_index]) }
}

spec fn are_pools(
  wish_covers: [WishCover],
  passage: Passage,
  wishes: [Wish],
  volumes: [Volume],
  is_taken: [Bool],
) -> Bool {
  wish_covers.size == wishes.size and every wish_index, wish in wishes {
    wish_covers[wish_index].is_of(passage, volumes, is_taken, wish)
  }
}

// Whether leaving out one of the taken volumes loses a verse, in a named text or in a language.
pub spec fn is_essential(
  i: Int,
  passage: Passage,
  wishes: [Wish],
  volumes: [Volume],
  is_taken: [Bool],
) -> Bool {
  0 <= i < is_taken.size and any wish in wishes {
    any verse in passage.verses {
      meets(volumes, is_taken, passage.edition, wish, verse)
        and not meets(volumes, is_taken.with_item_at(i, false), passage.edition, wish, verse)
    }
  }
}

// The available volumes that she doesn't avoid.
pub spec fn others(volumes: [Volume], avoided: [Text]) -> [Bool] {
  volumes.map(volume => volume.is_available and not avoided.has(volume.key))
}

// Those, along with any avoided ones that are taken.
pub spec fn with_others(volumes: [Volume], avoided: [Text], is_taken: [Bool]) -> [Bool] {
  range_list(0, volumes.size).map(i => others(volumes, avoided)[i] or is_taken.get(i) == true)
}

// Begins with all of the available volumes, and puts back each that the rest can do without. It
// takes two rounds, which keep the rules on avoided volumes. Ties are settled within each round, so
// an avoided volume never ties with one that isn't.
pub fn Plan.of(passage: Passage, wishes: [Wish], volumes: [Volume], avoided: [Text]) -> Plan {
  proved require have_one_map_per_edition(volumes)
  claim result.is_for(passage, wishes, volumes)
  claim is_enough(passage, wishes, volumes, result.is_chosen)
  claim every i, volume in volumes {
    if result.is_chosen[i] {
      volume.is_available and is_essential(i, passage, wishes, volumes, result.is_chosen)
    }
  }

  claim every i, volume in volumes {
    if result.is_chosen[i] and avoided.has(volume.key) {
      is_essential(i, passage, wishes, volumes, with_others(volumes, avoided, result.is_chosen))
    }
  }

  claim if is_enough(passage, wishes, volumes, others(volumes, avoided)) {
    every i, volume in volumes { not (result.is_chosen[i] and avoided.has(volume.key)) }
  }

  var is_chosen = volumes.map(volume => volume.is_available)
  var wish_covers = wishes.map(wish => WishCover.of(passage, volumes, is_chosen, wish))

  // The avoided volumes go first, while all of the others are still there to take their place.
  is_other = volumes.map(volume => volume.is_available and not avoided.has(volume.key))
  put_back_spares(passage, wishes, volumes, edit is_chosen, edit wish_covers, is_kept: is_other)

  // Any that remain are needed anyway, so the others are only chosen for what those lack.
  spec with_all_others = is_chosen
  is_unavoidable = List.filled_by(volumes.size, i => is_chosen[i] and not is_other[i])
  put_back_spares(
    passage,
    wishes,
    volumes,
    edit is_chosen,
    edit wish_covers,
    is_kept: is_unavoidable,
  )
  prove with_others(volumes, avoided, is_chosen) == with_all_others
  prove every i, volume in volumes {
    if is_chosen[i] and avoided.has(volume.key) {
      not is_enough(passage, wishes, volumes, others(volumes, avoided))
    }
  } by {
    cannot_do_without(i, passage, wishes, volumes, with_all_others, others(volumes, avoided))
  }

  given = wish_covers.map(of_wish => of_wish.given())
  Plan { is_chosen, wish_covers, given }
}

// Puts back each chosen volume that the rest can do without, apart from those that are to be kept.
fn put_back_spares(
  passage: Passage,
  wishes: [Wish],
  volumes: [Volume],
  edit is_chosen: List<Bool>,
  edit wish_covers: List<WishCover>,
  is_kept: [Bool],
) {
  proved require is_chosen.size == volumes.size and is_kept.size == volumes.size
  proved require are_pools(wish_covers, passage, wishes, volumes, is_chosen)
  proved require is_enough(passage, wishes, volumes, is_chosen)
  claim is_chosen.size == volumes.size
    and are_pools(wish_covers, passage, wishes, volumes, is_chosen)
  claim is_enough(passage, wishes, volumes, is_chosen)
  claim every j, was_chosen in old is_chosen {
    if is_kept[j] or is_chosen[j] { is_chosen[j] == was_chosen }
  }

  claim every j in 0..volumes.size {
    if (is_chosen[j] and not is_kept[j])
        or is_essential(j, passage, wishes, volumes, old is_chosen) {
      is_essential(j, passage, wishes, volumes, is_chosen)
    }
  }

  if is_chosen == is_kept { return }
  order = ranking.least_useful_first(passage, volumes, wish_covers, is_chosen, is_kept)
  for done, i in order {
    invariant is_chosen.size == volumes.size
      and are_pools(wish_covers, passage, wishes, volumes, is_chosen)
    invariant is_enough(passage, wishes, volumes, is_chosen)

    // One pass is enough, since a volume that's essential stays so as others go.
    invariant every j in 0..volumes.size {
      if (order[..done].has(j) and is_chosen[j] and not is_kept[j])
          or is_essential(j, passage, wishes, volumes, old is_chosen) {
        is_essential(j, passage, wishes, volumes, is_chosen)
      }
    }

    if is_chosen[i] and not is_kept[i] and not wish_covers.any(of_wish => of_wish.needs(i)) {
      proof can_go(i, passage, wishes, volumes, is_chosen)
      put_back(i, edit wish_covers)
      is_chosen[i] = false
    }
  }
}

fn put_back(i: Size, edit wish_covers: List<WishCover>) {
  proved require every of_wish in wish_covers { i < of_wish.volumes.size and of_wish.is_taken[i] }
  claim wish_covers.size == (old wish_covers).size and every wish_index, before in old wish_covers {
    wish_covers[wish_index].is_without(i, before)
  }

  for wish_index in 0..wish_covers.size { wish_covers[wish_index].remove(i) }
}

// Leaving out a volume that isn't essential keeps what's covered, and the others stay essential.
proof fn can_go(i: Size, passage: Passage, wishes: [Wish], volumes: [Volume], is_taken: [Bool]) {
  require i < volumes.size, is_taken.size == volumes.size
  require is_enough(passage, wishes, volumes, is_taken)
  require not is_essential(i, passage, wishes, volumes, is_taken)
  claim is_enough(passage, wishes, volumes, is_taken.with_item_at(i, false))
  claim every j in 0..volumes.size {
    if is_essential(j, passage, wishes, volumes, is_taken) {
      is_essential(j, passage, wishes, volumes, is_taken.with_item_at(i, false))
    }
  }

  spec rest = is_taken.with_item_at(i, false)
  prove every wish in wishes {
    every verse in passage.verses {
      meets(volumes, rest, passage.edition, wish, verse)
        == meets(volumes, is_taken, passage.edition, wish, verse)
    }
  } by {
    prove every text in wish.candidates {
      if text_cover.covers(volumes, rest, passage.edition, text, verse) {
        text_cover.covers(volumes, is_taken, passage.edition, text, verse)
      }
    } by {
      // No candidate gains a verse when a volume goes.
      text_cover.more_volumes_lose_nothing(volumes, rest, is_taken, passage.edition, text, verse)
    }
  }
}

// If a volume is essential among some that are enough, then no part of the rest of them is enough.
proof fn cannot_do_without(
  i: Size,
  passage: Passage,
  wishes: [Wish],
  volumes: [Volume],
  is_taken: [Bool],
  fewer: [Bool],
) {
  require is_taken.size == volumes.size, fewer.size == volumes.size
  require is_enough(passage, wishes, volumes, is_taken)
  require is_essential(i, passage, wishes, volumes, is_taken)
  require every j, is_in in fewer {
    if is_in { is_taken[j] and j != i }
  }

  claim not is_enough(passage, wishes, volumes, fewer)

  spec rest = is_taken.with_item_at(i, false)
  prove every wish in wishes {
    every verse in passage.verses {
      every text in wish.candidates {
        if text_cover.covers(volumes, fewer, passage.edition, text, verse) {
          text_cover.covers(volumes, rest, passage.edition, text, verse)
        }
      }
    }
  } by {
    // The verse that the rest lose is lost to any part of them.
    text_cover.more_volumes_lose_nothing(volumes, fewer, rest, passage.edition, text, verse)
  }
}
