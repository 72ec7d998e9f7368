import json
import random
import ./model { ModelQuestion }
import ./samples { named, numbering_of, stretches_of, volume_of }

test "no reference leads to a verse that runs on to a missing page" {
  passage = Passage.of("hers", numbering_of("1:1-3=2-4").verses)
  found =
    find(passage, named("rashi"), [volume_of("a", "1:1-5=1-5", "rashi/1:1-3/1 rashi/1:3-5/2", [2])])
  expect found.volumes[0].references == stretches_of("rashi/1:2/1")
}

// This needs no server, so it can try far more libraries than main.tests does.
test "answers agree with the plain model, for works that are divided among many volumes" {
  set_time_limit(120s)
  var rng = random.new(each(0..200))
  editions = ["a", "b", "c"].map(key => model.random_edition(edit rng, key))
  shelf =
    model.random_series(edit rng, [copy editions[0], copy editions[1], copy editions[rng.below(3)]])
  volumes = shelf.map(volume => samples.volume_like(volume))
  for edition in editions {
    (from, to) = edition.random_range(edit rng)
    passage = Passage.of(edition.key, samples.numbering_like(edition).verses[from..to + 1])
    question = ModelQuestion { edition, from, to, texts: model.texts }
    model.check_answer(
      shelf,
      question,
      json.encode(find(passage, model.texts.map(Wish.named), volumes)),
    )
  }
}
