import /src/samples { numbering_of, volume_of }
import /src/wish_cover { WishCover }
import /src/wishes { Wish }
import ./divisions { divisions_of }

test "of volumes that only have shares, the smallest go first, and then the later copies" {
  divided = "5:1=1 5:2-5=2 5:6=3"
  volumes = [
    volume_of("a", divided, "rashi/5:2/1"),
    volume_of("b", divided, "rashi/5:2-3/1"),
    volume_of("c", divided, "rashi/5:2-3/1"),
    volume_of("d", divided, "rashi/5:4-6/1"),
  ]

  (passage, wish) = (Passage.of("hers", numbering_of("1:1-3=1-3").verses), Wish.named("rashi"))
  all = volumes.map(_ => true)
  wish_covers = [WishCover.of(passage, volumes, all, wish)]
  divisions = divisions_of(volumes, all, "hers")
  var trial = Trial.of(wish_covers, divisions, volumes.map(_ => false))
  expect by_offers(trial, [0, 1, 2, 3], passage).map(i => volumes[i].key).join("") == "acbd"
  complete(edit trial, [0, 1, 2, 3], passage)
  expect trial.is_taken == [false, true, false, true]
}
