import random
import ./passage { Passage }
import ./wishes { Wish }
import ./model
import ./samples

test "it lacks just what a pool of the same volumes does, however they were taken and put back" {
  set_time_limit(120s)
  var rng = random.new(each(0..100))
  editions = ["a", "b", "c"].map(key => model.random_edition(edit rng, key))
  volumes = model.random_series(edit rng, editions).map(volume => samples.volume_like(volume))
  passage = Passage.of("a", samples.numbering_like(editions[0]).verses)
  wishes = [Wish.named("original"), Wish { language: "en", candidates: ["ramban", "rashi"] }]
  all = volumes.map(_ => true)
  pools = wishes.map(wish => Pool.of(passage, volumes, all, wish))
  in_editions = divisions.divisions_of(volumes, all, "a")
  var coverage = Coverage.of(pools, in_editions, volumes.map(_ => rng.chance(0.8)))
  for _ in 0..40 {
    i = rng.below(volumes.size)
    if coverage.is_taken[i] { _ = coverage.put_back(i) } else { coverage.add(i) }
    var is_complete = true
    for t, wish in wishes {
      had = Pool.of(passage, volumes, coverage.is_taken, wish).covered()
      for v, is_wanted in pools[t].covered() {
        expect coverage.lacks(t, v) == (is_wanted and not had[v])
        if coverage.lacks(t, v) { is_complete = false }
      }
    }

    expect coverage.is_complete() == is_complete
  }
}
