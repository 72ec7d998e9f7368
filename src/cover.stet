// Chooses a small set of offers that supplies what's needed. Finding the very smallest is the set
// cover problem, so this takes the most useful offer each time, and then drops any that the later
// ones made unnecessary.
import ./coverage { Coverage, Unit }

pub spec fn is_supplied(unit: Unit, offers: [Coverage], is_chosen: [Bool]) -> Bool {
  any i in 0..min(offers.size, is_chosen.size) { is_chosen[i] and offers[i].has(unit) }
}

// Whether no chosen offer has the unit, apart from the one at `index`.
pub spec fn no_other_has(unit: Unit, offers: [Coverage], is_chosen: [Bool], index: Int) -> Bool {
  every i in 0..min(offers.size, is_chosen.size) {
    if i != index and is_chosen[i] { not offers[i].has(unit) }
  }
}

spec fn supplies_all(needed: Coverage, offers: [Coverage], is_chosen: [Bool]) -> Bool {
  every unit: Unit {
    if needed.has(unit) and offers.any(offer => offer.has(unit)) {
      is_supplied(unit, offers, is_chosen)
    }
  }
}

// Returns whether each offer is chosen. Of offers that are equally useful, it takes the first.
pub fn choose(needed: Coverage, offers: [Coverage]) -> List<Bool> {
  claim result.size == offers.size
  claim supplies_all(needed, offers, result)
  claim every i in 0..offers.size {
    if result[i] {
      any unit: Unit {
        needed.has(unit) and offers[i].has(unit) and no_other_has(unit, offers, result, i)
      }
    }
  }

  var is_chosen = choose_greedily(needed, offers)
  for index in 0..offers.size {
    // One pass is enough, since an offer that's the only source of a unit stays so as others go.
    invariant every i in 0..index {
      if is_chosen[i] {
        any unit: Unit {
          needed.has(unit) and offers[i].has(unit) and no_other_has(unit, offers, is_chosen, i)
        }
      }
    }

    if is_chosen[index] and not is_essential(index, needed, offers, is_chosen) {
      is_chosen[index] = false
    }
  }

  is_chosen
}

fn choose_greedily(needed: Coverage, offers: [Coverage]) -> List<Bool> {
  claim result.size == offers.size
  claim supplies_all(needed, offers, result)

  var is_chosen = List.filled(offers.size, false), left = copy needed
  loop {
    invariant every unit: Unit {
      if needed.has(unit) { left.has(unit) or is_supplied(unit, offers, is_chosen) }
    }

    best = most_useful(left, offers) else return is_chosen
    is_chosen[best] = true
    left.remove_all(offers[best])
  }
}

fn most_useful(left: Coverage, offers: [Coverage]) -> Int? {
  claim if result is some(best) { 0 <= best < offers.size }
  claim if result is none {
    every offer in offers {
      every unit: Unit { not (left.has(unit) and offer.has(unit)) }
    }
  }

  if not offers.any(offer => offer.overlaps(left)) { return none }
  offers.find_max_by(offer => offer.count_shared(left))
}

fn is_essential(index: Int, needed: Coverage, offers: [Coverage], is_chosen: [Bool]) -> Bool {
  require 0 <= index < offers.size, is_chosen.size == offers.size
  claim result == any unit: Unit {
    needed.has(unit) and offers[index].has(unit) and no_other_has(unit, offers, is_chosen, index)
  }

  var left = copy needed
  for i, offer in offers {
    invariant every unit: Unit {
      left.has(unit)
        == (needed.has(unit) and every j in 0..i {
          if j != index and is_chosen[j] { not offers[j].has(unit) }
        })
    }

    if i != index and is_chosen[i] { left.remove_all(offer) }
  }

  offers[index].overlaps(left)
}
