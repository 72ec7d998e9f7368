import random
import /src/samples { numbering_of, volume_of }
import /src/wishes { Wish }
import /src/model

// Returns the order for one wish, with all of the volumes open.
fn ranked(passage: Passage, volumes: [Volume], wish: Wish) -> List<Int> {
  all = volumes.map(_ => true)
  wish_covers = [WishCover.of(passage, volumes, all, wish)]
  least_useful_first(passage, volumes, wish_covers, all, is_kept: volumes.map(_ => false))
}

test "the first volume that has everything is the last to go, in any edition" {
  (hers, divided) = ("1:1-3=1-3", "5:1=1 5:2-5=2 5:6=3")
  volumes = [
    volume_of("a", hers, "rashi/1:1-2/1"),
    volume_of("b", divided, "rashi/5:1-6/1"),
    volume_of("c", hers, "rashi/1:1-3/1"),
  ]

  passage = Passage.of(hers, numbering_of(hers).verses)
  expect ranked(passage, volumes, Wish.named("rashi")).map(i => volumes[i].key).join("") == "cab"
}

fn covered_by(passage: Passage, volumes: [Volume], is_taken: [Bool], wish: Wish) -> List<Bool> {
  WishCover.of(passage, volumes, is_taken, wish).covered()
}

test "the order leaves no tie, whether they were settled one by one or go by key alone" {
  set_time_limit(120s)
  var rng = random.new(each(0..200))
  editions = ["a", "b", "c"].map(key => model.random_edition(edit rng, key))
  volumes = model.random_series(edit rng, editions).map(volume => samples.volume_like(volume))
  passage = Passage.of("a", samples.numbering_like(editions[0]).verses)
  wish = Wish { language: "en", candidates: ["ramban", "rashi"] }
  var is_taken = volumes.map(_ => true)
  wanted = covered_by(passage, volumes, is_taken, wish)
  is_by_key = each(false, true)
  order = if is_by_key { by_key_alone(volumes.size) } else { ranked(passage, volumes, wish) }
  for i in order {
    is_taken[i] = false
    is_taken[i] = covered_by(passage, volumes, is_taken, wish) != wanted
  }

  for later in 0..volumes.size {
    if not is_taken[later] { continue }
    for earlier in 0..later {
      var swapped = copy is_taken
      (swapped[earlier], swapped[later]) = (true, false)
      expect covered_by(passage, volumes, swapped, wish) != wanted
    }
  }
}
