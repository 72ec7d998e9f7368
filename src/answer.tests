import json
import random { Rng }
import ./model { ModelQuestion, ModelStretch, ModelVolume }
import ./samples { named, numbering_of, stretches_of, volume_of }

test "no reference leads to a verse that runs on to a missing page" {
  passage = Passage.of("hers", numbering_of("1:1-3=2-4").verses)
  found = find(
    passage,
    named("rashi"),
    [volume_of("a", "1:1-5=1-5", "rashi/1:1-3/1 rashi/1:3-5/2", [2])],
    [],
  )
  expect found.volumes[0].references == stretches_of("rashi/1:2/1")
}

// ## Against the plain model

// This needs no server, so these tests can try far more libraries than those in scenes/ do.
fn answer_to(question: ModelQuestion, shelf: [ModelVolume], avoided: [Text]) -> Answer {
  ModelQuestion { edition, from, to, texts, languages, .. } = question
  passage = Passage.of(edition.key, samples.numbering_like(edition).verses[from..to + 1])
  wishes = texts.map(Wish.named) + languages.map(((language, all)) => {
    Wish { language, candidates: all.filter(text => not texts.has(text)) }
  })

  find(passage, wishes, shelf.map(volume => samples.volume_like(volume)), avoided)
}

fn check_against_model(question: ModelQuestion, shelf: [ModelVolume]) {
  model.check_answer(shelf, question, json.encode(answer_to(question, shelf, question.avoided)))
}

test "answers agree with the plain model, for works that are divided among many volumes" {
  set_time_limit(120s)
  var rng = random.new(each(0..200))
  editions = ["a", "b", "c"].map(key => model.random_edition(edit rng, key))
  shelf =
    model.random_series(edit rng, [copy editions[0], copy editions[1], copy editions[rng.below(3)]])
  for edition in editions {
    (from, to) = edition.random_range(edit rng)
    check_against_model(ModelQuestion { edition, from, to, texts: model.texts }, shelf)
  }
}

test "answers for languages agree with the plain model" {
  set_time_limit(120s)
  var rng = random.new(each(0..200))
  editions = ["a", "b", "c"].map(key => model.random_edition(edit rng, key))
  series = List.filled_by(4, _ => editions[rng.below(3)])
  printed = [model.texts[0]] + model.translations
  shelf = if each(true, false) {
    model.random_series(edit rng, series, printed, chance: 0.2 + rng.float() / 2.0)
  } else {
    List.filled_by(9, i => model.random_volume(edit rng, "v{i}", series[i % 4], printed))
  }

  for edition in editions {
    (from, to) = edition.random_range(edit rng)
    texts = [model.texts[0]] + model.translations.filter(_ => rng.chance(0.15))
    languages: List<(Text, List<Text>)> = [("ru", ["synodal"]), ("en", ["jps", "kjv", "web"])]
    check_against_model(ModelQuestion { edition, from, to, texts, languages }, shelf)
  }
}

// Each volume has a few scattered verses, so many are about as useful as each other.
test "answers agree with the plain model, in libraries that are full of ties" {
  set_time_limit(120s)
  var rng = random.new(each(0..500))
  avoiding = each(0.0, 0.5)
  editions = ["a", "b"].map(key => model.random_edition(edit rng, key))
  printed: List<Text> = ["original", "rashi", "jps", "kjv"]
  shelf = List.filled_by(16, i => {
    edition = editions[rng.below(2)]
    stretches = List.filled_by(2 + rng.below(4), _ => {
      (text, from) = (printed[rng.below(4)], rng.below(5))
      ModelStretch { text, from, to: from + rng.below(2), first_page: 1, last_page: 1 }
    })

    ModelVolume { key: "v{i + 10}", edition, stretches, missing_pages: [], is_available: true }
  })

  question = ModelQuestion {
    edition: editions[0],
    from: 0,
    to: 4,
    texts: printed[..2],
    languages: [("en", ["jps", "kjv"])],
    avoided: shelf.filter(_ => rng.chance(avoiding)).map(volume => volume.key),
  }

  check_against_model(question, shelf)
}

// ## Avoiding volumes

// Returns a library, and a question that avoids anything from none to all of its volumes.
fn random_search(edit rng: Rng) -> (List<ModelVolume>, ModelQuestion) {
  editions = ["a", "b", "c"].map(key => model.random_edition(edit rng, key))
  series = List.filled_by(4, _ => editions[rng.below(3)])
  printed: List<Text> = ["original", "rashi", "jps", "kjv"]
  shelf = if rng.chance(0.5) {
    model.random_series(edit rng, series, printed, chance: 0.4 + rng.float() / 2.0)
  } else {
    List.filled_by(10, i => model.random_volume(edit rng, "v{i}", series[i % 4], printed))
  }

  edition = editions[rng.below(3)]
  (from, to) = edition.random_range(edit rng)
  english: List<(Text, List<Text>)> = [("en", ["jps", "kjv"])]
  chance = rng.float()
  question = ModelQuestion {
    edition,
    from,
    to,
    texts: printed[..1 + rng.below(2)],
    languages: english[..rng.below(2)],
    avoided: shelf.filter(_ => rng.chance(chance)).map(volume => volume.key),
  }

  (shelf, question)
}

test "answers that avoid volumes agree with the plain model" {
  set_time_limit(120s)
  var rng = random.new(each(0..1000))
  (shelf, question) = random_search(edit rng)
  check_against_model(question, shelf)
}

test "if the others have everything, she gets the volumes that she would if the avoided were lent" {
  var rng = random.new(each(0..500))
  (shelf, question) = random_search(edit rng)
  lent = shelf.map(it => {
    ModelVolume { ..copy it, is_available: it.is_available and not question.avoided.has(it.key) }
  })

  (found, if_lent) = (answer_to(question, shelf, question.avoided), answer_to(question, lent, []))
  expect found.missing == answer_to(question, shelf, []).missing
  expect found.missing != if_lent.missing or found == if_lent
}

test "avoiding a volume that's unavailable, or that has nothing that she asks for, changes nothing" {
  var rng = random.new(each(0..500))
  (shelf, question) = random_search(edit rng)
  idle =
    shelf.filter(it => not it.is_available or not question.asks_for_any_of(it)).map(it => it.key)
  for avoided in [List<Text>(), question.avoided.filter(key => not idle.has(key))] {
    expect answer_to(question, shelf, avoided + idle) == answer_to(question, shelf, avoided)
  }
}
