import random
import /src/samples { numbering_of, volume_of }
import /src/wishes { Wish }
import /src/model

const hers: Str = "1:1-3=1-3"
const divided: Str = "5:1=1 5:2-5=2 5:6=3"

// Returns the keys in order, for a search whose verses can all be had.
fn ranked(volumes: [Volume]) -> Text {
  passage = Passage.of(hers, numbering_of(hers).verses)
  wish = Wish.named("rashi")
  all = volumes.map(_ => true)
  wish_covers = [WishCover.of(passage, volumes, all, wish)]
  order = least_useful_first(passage, volumes, wish_covers, all, is_kept: volumes.map(_ => false))
  order.map(i => volumes[i].key).join("")
}

test "the first volume that has everything is the last to go, in any edition" {
  expect ranked([
    volume_of("a", hers, "rashi/1:1-2/1"),
    volume_of("b", divided, "rashi/5:1-6/1"),
    volume_of("c", hers, "rashi/1:1-3/1"),
  ]) == "cab"
}

test "of volumes that only have shares, the smallest go first, and then the later copies" {
  expect ranked([
    volume_of("a", divided, "rashi/5:2/1"),
    volume_of("b", divided, "rashi/5:2-3/1"),
    volume_of("c", divided, "rashi/5:2-3/1"),
    volume_of("d", divided, "rashi/5:4-6/1"),
  ]) == "acbd"
}

fn covered_by(passage: Passage, volumes: [Volume], is_taken: [Bool], wish: Wish) -> List<Bool> {
  WishCover.of(passage, volumes, is_taken, wish).covered()
}

test "the order leaves no tie, whether or not there are steps enough to settle them" {
  set_time_limit(120s)
  var rng = random.new(each(0..200))
  editions = ["a", "b", "c"].map(key => model.random_edition(edit rng, key))
  volumes = model.random_series(edit rng, editions).map(volume => samples.volume_like(volume))
  passage = Passage.of("a", samples.numbering_like(editions[0]).verses)
  wish = Wish { language: "en", candidates: ["ramban", "rashi"] }
  var is_taken = volumes.map(_ => true)
  wish_covers = [WishCover.of(passage, volumes, is_taken, wish)]
  wanted = wish_covers[0].covered()
  is_kept = volumes.map(_ => false)
  for i in least_useful_first(
    passage,
    volumes,
    wish_covers,
    is_taken,
    is_kept,
    most_steps: each(ties.max_steps, -ties.max_steps),
  ) {
    is_taken[i] = false
    is_taken[i] = covered_by(passage, volumes, is_taken, wish) != wanted
  }

  for later in 0..volumes.size {
    if not is_taken[later] { continue }
    for earlier in 0..later {
      var swapped = copy is_taken
      (swapped[earlier], swapped[later]) = (true, false)
      expect covered_by(passage, volumes, swapped, wish) != wanted
    }
  }
}
