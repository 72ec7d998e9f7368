// The route that finds a passage. It reads the question, loads what that needs, and finds the
// answer.
import server/db
import server/http { Anyone }
import server/rate
import server/verbs { Verbs }
import ./answer { Answer }
import ./edition_maps
import ./loading
import ./question { Question, check_names }
import ./wishes

pub fn add_routes(edit router: http.Router<Text>) {
  // It's the limit on a search's size that has to stop it, and never one of these.
  router.with(
    http.Options { cpu: 10s, memory: 4 << 30 },
    group => group.read("GET /search", search),
  )
}

// For each address. A whole reading room may share one.
type Searches {}
Searches is http.Limit { rate = rate.Rate { name: "searches", n: 600, per: 1m } }

fn search(_: Anyone<Searches>, request: http.Request, question: Question) -> Answer {
  // The answer is for the passage, the texts and the languages that were asked for, is made from
  // all the volumes and translations that were loaded for those, and is sent as it was found.
  claim before answer.find(passage, _, _, _) {
    any edition_maps.load(_, edition, work, _) returned map {
      edition == question.edition
        and work == question.work
        and passage.edition == edition
        and map.cited(question.passage) == some(passage.verses)
    }
  }

  claim before answer.find(passage, sought, found, _) {
    any loading.load_volumes(_, work, loaded_passage, texts, languages, _) returned loaded {
      work == question.work
        and identical(loaded_passage, passage)
        and texts == question.terms().texts
        and languages == question.terms().languages
        and identical(loaded.volumes, found)
        and sought == wishes.for_search(texts, languages, loaded.translations)
    }
  }

  // It avoids just the volumes that this search names.
  claim before answer.find(_, _, _, keys) { keys == question.terms().avoided }
  claim if succeeds { answer.find(_, _, _, _) returned result }

  check_names(request)
  terms = question.terms()
  (passage, loaded) = db.snapshot(tx => loading.load(edit tx, terms))
  sought = wishes.for_search(terms.texts, terms.languages, loaded.translations)
  request.compute(() => answer.find(passage, sought, loaded.volumes, terms.avoided))
}
