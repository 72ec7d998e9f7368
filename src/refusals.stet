// Refuses a search, with 422, if it names something that the catalog lacks.
import server/db { Tx }
import ./catalog
import ./edition_maps
import ./passage { Passage }
import ./question { Terms }
import ./volumes

// Returns the passage that's cited, once the catalog is known to have all of the terms.
pub fn checked_passage(edit tx: Tx, terms: Terms) -> Passage {
  Terms { work, edition, citation, texts, languages, avoided } = terms
  map = edition_maps.load(edit tx, edition, work, field: "work")
  verses = map.cited(citation) else fail edition_maps.not_in_map("passage")
  if catalog.known_texts(edit tx, texts).size != texts.size { fail catalog.unknown_text("with") }
  if catalog.known_languages(edit tx, languages).size != languages.size {
    fail catalog.unknown("translation", "isn't the language of any text", "unknown_language")
  }

  if volumes.with_keys(edit tx, avoided).size != avoided.size {
    fail catalog.unknown("avoid", "isn't a volume in the catalog", "unknown_volume")
  }

  Passage.of(edition, verses)
}
