import random
import /src/passage { Passage }
import /src/wishes { Wish }
import /src/model
import /src/samples

test "it lacks just what a WishCover of the same volumes does, as they are added and put back" {
  set_time_limit(120s)
  var rng = random.new(each(0..100))
  editions = ["a", "b", "c"].map(key => model.random_edition(edit rng, key))
  volumes = model.random_series(edit rng, editions).map(volume => samples.volume_like(volume))
  passage = Passage.of("a", samples.numbering_like(editions[0]).verses)
  wishes = [Wish.named("original"), Wish { language: "en", candidates: ["ramban", "rashi"] }]
  all = volumes.map(_ => true)
  wish_covers = wishes.map(wish => WishCover.of(passage, volumes, all, wish))
  in_editions = divisions.divisions_of(volumes, all, "a")
  var trial = Trial.of(wish_covers, in_editions, volumes.map(_ => rng.chance(0.8)))
  for _ in 0..40 {
    i = rng.below(volumes.size)
    if trial.is_taken[i] { _ = trial.put_back(i) } else { trial.add(i) }
    var is_complete = true
    for wish_index, wish in wishes {
      had = WishCover.of(passage, volumes, trial.is_taken, wish).covered()
      for v, is_wanted in wish_covers[wish_index].covered() {
        expect trial.lacks(wish_index, v) == (is_wanted and not had[v])
        if trial.lacks(wish_index, v) { is_complete = false }
      }
    }

    expect trial.is_complete() == is_complete
  }
}
