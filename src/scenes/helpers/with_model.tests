// Makes the same changes to the server's catalog and to the plain model of it.
import random { Rng }
import server/scenarios { Reply }
import /src/library { Change, Library }
import /src/model
import ./cataloger {
  add_entries, admin, lose_pages, put_contents, put_entry, put_runs, put_translation, restore_pages,
  set_available,
}

pub fn send(change: Change) -> Reply {
  match change {
    :put_map(work, map) => put_runs(map.key, work, map.runs)
    :remove_map(work, edition) => admin().delete("/editions/{edition}/numberings/{work}")
    :describe(key, edition, contents) => put_contents(key, edition, contents)
    :remove_volume(key) => admin().delete("/volumes/{key}")
    :lose_pages(key, pages) => lose_pages(key, pages)
    :restore_pages(key, pages) => restore_pages(key, pages)
    :set_available(key, is_available) => set_available(key, is_available)
    :set_language(text, some(language)) => put_translation(text, language)
    :set_language(text, none) => put_entry("texts/{text}")
  }
}

pub fn change_both(edit modeled: Library, change: Change) {
  expect send(change).status() == modeled.apply(change)
}

// Fills the server's catalog at random, and returns the model of it.
pub fn random_library(edit rng: Rng) -> Library {
  add_entries("works/exodus works/psalms texts/rashi texts/ramban editions/a editions/b editions/c")
  var modeled = Library()
  for work in library.works {
    for edition in library.editions {
      change_both(edit modeled, :put_map(work, model.random_edition(edit rng, edition)))
    }
  }

  for text in model.texts[1..] {
    change_both(edit modeled, :set_language(text, library.one_of(edit rng, library.languages)))
  }

  for key in library.keys {
    change_both(edit modeled, modeled.random_description(edit rng, key))
  }

  modeled
}
