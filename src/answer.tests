import json
import random
import ./model { ModelQuestion }
import ./samples { named, numbering_of, stretches_of, volume_of }

test "no reference leads to a verse that runs on to a missing page" {
  passage = Passage.of("hers", numbering_of("1:1-3=2-4").verses)
  found =
    find(passage, named("rashi"), [volume_of("a", "1:1-5=1-5", "rashi/1:1-3/1 rashi/1:3-5/2", [2])])
  expect found.volumes[0].references == stretches_of("rashi/1:2/1")
}

// This needs no server, so it can try far more libraries than main.tests does.
test "answers agree with the plain model, for works that are divided among many volumes" {
  set_time_limit(120s)
  var rng = random.new(each(0..200))
  editions = ["a", "b", "c"].map(key => model.random_edition(edit rng, key))
  shelf =
    model.random_series(edit rng, [copy editions[0], copy editions[1], copy editions[rng.below(3)]])
  volumes = shelf.map(volume => samples.volume_like(volume))
  for edition in editions {
    (from, to) = edition.random_range(edit rng)
    passage = Passage.of(edition.key, samples.numbering_like(edition).verses[from..to + 1])
    question = ModelQuestion { edition, from, to, texts: model.texts }
    model.check_answer(
      shelf,
      question,
      json.encode(find(passage, model.texts.map(Wish.named), volumes)),
    )
  }
}

test "answers for languages agree with the plain model" {
  set_time_limit(120s)
  var rng = random.new(each(0..200))
  editions = ["a", "b", "c"].map(key => model.random_edition(edit rng, key))
  series = List.filled_by(4, _ => editions[rng.below(3)])
  printed = [model.texts[0]] + model.translations
  shelf = if each(true, false) {
    model.random_series(edit rng, series, printed, chance: 0.2 + rng.float() / 2.0)
  } else {
    List.filled_by(9, i => model.random_volume(edit rng, "v{i}", series[i % 4], printed))
  }

  volumes = shelf.map(volume => samples.volume_like(volume))
  for edition in editions {
    (from, to) = edition.random_range(edit rng)
    passage = Passage.of(edition.key, samples.numbering_like(edition).verses[from..to + 1])
    texts = [model.texts[0]] + model.translations.filter(_ => rng.chance(0.15))
    languages: List<(Text, List<Text>)> = [("ru", ["synodal"]), ("en", ["jps", "kjv", "web"])]
    wishes = texts.map(Wish.named) + languages.map(((language, all)) => {
      Wish { language, candidates: all.filter(text => not texts.has(text)) }
    })

    question = ModelQuestion { edition, from, to, texts, languages }
    model.check_answer(shelf, question, json.encode(find(passage, wishes, volumes)))
  }
}
