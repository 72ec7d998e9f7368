// The form of a search's query, and the terms that it comes to. One that doesn't fit gets 400.
import error
import url
import server/http
import ./catalog
import ./citation { Citation }
import ./names { Slug, are_distinct }

type Companions = List<Slug>
  where Set.of(it).count(text => text != catalog.original) <= 30,
    "may name up to 30 texts besides the original"

type Languages = List<Slug> where Set.of(it).size <= 3, "may name up to 3 languages"
type Avoided = List<Slug> where Set.of(it).size <= 20, "may name up to 20 volumes"

// `edition` is the one whose numbering the citation follows.
pub data Question {
  work: Slug,
  edition: Slug,
  passage: Citation,
  companions: Companions = [],
  languages: Languages = [],
  avoided: Avoided = [],
}

Question is http.Query {
  companions as "with"
  languages as "translation"
  avoided as "avoid"
}

// The library skips a name that a Question lacks. If that were meant as `with`, the answer would
// leave out a text, and could still say that it's complete.
pub fn check_names(request: http.Request) {
  params = url.parse_query(request.target().cut('?').1 else "")
  if params.any(
    param => param.name is not "work" | "edition" | "passage" | "with" | "translation" | "avoid"
  ) {
    fail error.bad_request(
      "a search takes only work, edition, passage, with, translation and avoid",
      code: "unknown_name",
    )
  }
}

// What a search looks for. No list has a repeat, and the texts begin with the original.
pub data Terms {
  work: Slug,
  edition: Slug,
  citation: Citation,
  texts: List<Slug>,
  languages: List<Slug>,
  avoided: List<Slug>,
}

pub fn Question.terms(self) -> Terms {
  claim result.work == @work and result.edition == @edition and result.citation == @passage
  claim are_distinct(result.texts)
  claim every text: Slug {
    result.texts.has(text) == (text == catalog.original or @companions.has(text))
  }

  claim result.languages == without_repeats(@languages)
  claim result.avoided == without_repeats(@avoided)

  Terms {
    work: @work,
    edition: @edition,
    citation: @passage,
    texts: without_repeats([Slug(catalog.original)] + @companions),
    languages: without_repeats(@languages),
    avoided: without_repeats(@avoided),
  }
}

fn without_repeats(given: [Slug]) -> List<Slug> {
  claim are_distinct(result)
  claim every key: Slug { result.has(key) == given.has(key) }

  var keys = List<Slug>()
  for key in given { keys.push_unique(key) }
  keys
}
