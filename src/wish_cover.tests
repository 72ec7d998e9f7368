import ./samples { numbering_of, volume_of }

// The teacher's second verse is two verses in the volumes' edition.
const map: Str = "5:1-3=1-3"

fn both_verses() -> Passage { Passage.of("hers", numbering_of("1:1=1 1:2=2-3").verses) }
fn english() -> Wish { Wish { language: "en", candidates: ["jps", "kjv"] } }

test "a verse is covered in one candidate or another, but never in parts of two" {
  (passage, wish) = (both_verses(), english())
  volumes = [
    volume_of("a", map, "jps/5:1-2/1"),
    volume_of("b", map, "kjv/5:3/1"),
    volume_of("c", map, "kjv/5:2/1"),
  ]

  var of_wish = WishCover.of(passage, volumes, [true, true, true], wish)
  expect of_wish.covered() == [true, true]
  of_wish.remove(2)
  expect of_wish.covered() == [true, false]
}

test "a volume is needed only if every candidate that covers some verse rests on it" {
  (passage, wish) = (both_verses(), english())
  volumes = [
    volume_of("a", map, "jps/5:1-2/1 kjv/5:2/1"),
    volume_of("b", map, "jps/5:3/1"),
    volume_of("c", map, "kjv/5:1/1 kjv/5:3/1"),
  ]

  var of_wish = WishCover.of(passage, volumes, [true, true, true], wish)
  expect of_wish.needs(0) and not of_wish.needs(1) and not of_wish.needs(2)
  (gone, kept) = each((1, 2), (2, 1))
  of_wish.remove(gone)
  expect of_wish.needs(kept) and of_wish.covered() == [true, true]
}

test "a language with no candidates covers nothing, and needs no volume" {
  (passage, wish) = (both_verses(), Wish { language: "ru", candidates: [] })
  volumes = [volume_of("a", map, "jps/5:1-3/1")]
  of_wish = WishCover.of(passage, volumes, [true], wish)
  expect of_wish.covered() == [false, false] and not of_wish.needs(0)
}

fn given_by(stretches: Str) -> List<Size?> {
  passage = Passage.of("hers", numbering_of("1:1-5=1-5").verses)
  WishCover.of(passage, [volume_of("a", "5:1-5=1-5", stretches)], [true], english()).given()
}

test "a verse is given in the candidate that has most of the passage, and then in the first" {
  expect given_by("jps/5:1-2/1 kjv/5:2-4/1") == [0, 1, 1, 1, none]
  expect given_by("jps/5:2-4/1 kjv/5:1-3/1") == [1, 0, 0, 0, none]
}
