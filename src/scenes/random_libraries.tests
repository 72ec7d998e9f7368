// Compares the server's searches with the plain model's, in libraries that are made up at random.
import random { Rng }
import /src/library { Library }
import /src/main { with_server }
import /src/model { ModelQuestion }
import ./helpers/cataloger { add_entries, lose_pages, put_runs, put_volume, set_available }
import ./helpers/teacher { ask }
import ./helpers/with_model { change_both, random_library }

with main

test "searches agree with a plain model, in libraries that are made up at random" {
  set_time_limit(120s)
  var rng = random.new(each(0..16))
  is_in_series = each(false, true)
  with_server(() => {
    add_entries("works/exodus texts/rashi texts/ramban editions/a editions/b editions/c")
    editions = ["a", "b", "c"].map(key => model.random_edition(edit rng, key))
    for edition in editions {
      expect put_runs(edition.key, "exodus", edition.runs).status() == 204
    }

    shelf = if is_in_series {
      model.random_series(edit rng, editions)
    } else {
      List.filled_by(9, i => model.random_volume(edit rng, "v{i}", editions[i % 3]))
    }

    for volume in shelf {
      expect put_volume(volume.key, volume.edition.key, volume.contents()).status() == 204
      for page in volume.missing_pages { _ = lose_pages(volume.key, "{page}") }
      _ = set_available(volume.key, volume.is_available)
    }

    for i in 0..24 {
      edition = editions[i % 3]
      (from, to) = edition.random_range(edit rng)
      texts = copy model.texts[..1 + rng.below(3)]
      reply = ask(edition.key, edition.cite(from, to), texts[1..].join(" "))
      model.check_answer(shelf, ModelQuestion { edition, from, to, texts }, reply.body)
    }
  })
}

fn check_random_search(
  modeled: Library,
  edit rng: Rng,
  work: Text,
  languages: [Text],
  avoided: [Text] = [],
) {
  key = library.one_of(edit rng, library.editions)
  citation = modeled.random_citation(edit rng, work, key)
  companions =
    model.texts[1..].filter(_ => rng.chance(if languages.is_empty() { 0.7 } else { 0.2 }))
  more = languages.map(name => "translation={name}") + avoided.map(volume => "avoid={volume}")
  reply = ask(key, citation, (companions + more).join(" "), work)
  edition = modeled.map(work, key) else {
    expect reply.text_at("code") == "no_numbering"
    return
  }

  (from, to) = library.ends_of(citation, edition) else {
    expect reply.text_at("code") == "not_in_map"
    return
  }

  translations = languages.map(name => (copy name, modeled.translations([copy name])))
  if translations.any(((_, texts)) => texts.is_empty()) {
    expect reply.text_at("code") == "unknown_language"
    return
  }

  if not avoided.all(volume => modeled.has_volume(volume)) {
    expect reply.text_at("code") == "unknown_volume"
    return
  }

  question = ModelQuestion {
    edition,
    from,
    to,
    texts: [model.texts[0]] + companions,
    languages: translations,
    avoided,
  }

  model.check_answer(modeled.shelf(work), question, reply.body)
}

test "searches in two works agree with a plain model after every change to the catalog" {
  set_time_limit(120s)
  var rng = random.new(each(0..24))
  with_server(() => {
    var modeled = random_library(edit rng)
    for _ in 0..30 {
      change_both(edit modeled, modeled.random_change(edit rng))
      for work in library.works { check_random_search(modeled, edit rng, work, []) }

      if rng.chance(0.2) { change_both(edit modeled, library.random_language(edit rng)) }
      var languages = library.languages
      rng.shuffle(edit languages)
      work = library.one_of(edit rng, library.works)
      check_random_search(modeled, edit rng, work, languages[..1 + rng.below(2)])
      avoided = library.keys.filter(_ => rng.chance(0.4))
      check_random_search(modeled, edit rng, work, languages[..rng.below(2)], avoided)
    }
  })
}
