// Asking for any translation into a language.
import /src/main { with_server }
import ./helpers/cataloger {
  add_entries, lose_pages, put_translation, put_volume, set_available, shelve,
}
import ./helpers/catalogs { add_psalm, add_translations }
import ./helpers/teacher { answer_to, ask }

with main

const with_english: Str = "rashi ramban translation=en"

test "a teacher who asks by language gets whichever translation is on the shelf" {
  with_server(() => {
    add_translations()
    found = answer_to("english", "20:13-17", with_english)
    expect found.is_complete and found.keys == ["j", "mg"]
    expect found.references[0] == "j jps/20:13-14/1-9"
    expect ask("english", "20:13-17", with_english).json_at("covered.3")
      == `{"text":"jps","language":"en","verses":"20:13-17","volumes":["j"]}`

    _ = set_available("j", false)
    other = answer_to("english", "20:13-17", with_english)
    expect other.is_complete and other.keys == ["k", "mg"]
    expect other.covered[3..] == ["kjv:en 20:13-17 k"]

    _ = set_available("k", false)
    expect answer_to("english", "20:13-17", with_english).keys == ["mg"]
    expect ask("english", "20:13-17", with_english).json_at("missing")
      == `[{"language":"en","verses":"20:13-17","reason":"unavailable"}]`
  })
}

test "a translation in a volume that she needs anyway saves her another" {
  (more, given) = each(("kjv/20", "kjv"), ("kjv/20 jps/20", "jps"))
  with_server(() => {
    add_translations()
    shelve("mg", "hebrew", "{more} original/20 rashi/20 ramban/20")
    found = answer_to("english", "20:13-17", with_english)
    expect found.is_complete and found.covered[3..] == ["{given}:en 20:13-17 mg"]
    expect found.references
      == ["mg original/20:13-14/1-9 rashi/20:13-14/1-9 ramban/20:13-14/1-9 {given}/20:13-14/1-9"]
  })
}

test "each verse is given in the translation that has most of the passage, and then by key" {
  with_server(() => {
    add_translations()
    shelve("j", "hebrew", "jps/20:1-13")
    shelve("k", "english", "kjv/20:10-26")
    found = answer_to("english", "20", "translation=en")
    expect found.is_complete
    expect found.covered[1..] == ["jps:en 20:1-9 j", "kjv:en 20:10-26 k"]
    expect found.references == ["j jps/20:1-9/1-9", "k kjv/20:10-26/1-9", "mg original/20:1-23/1-9"]

    shelve("k", "english", "kjv/20:11-26")
    tied = answer_to("english", "20", "translation=en")
    expect tied.covered[1..] == ["jps:en 20:1-16 j", "kjv:en 20:17-26 k"]
    expect tied.references == ["j jps/20:1-13/1-9", "k kjv/20:17-26/1-9", "mg original/20:1-23/1-9"]
  })
}

test "no verse is pieced together from two translations" {
  with_server(() => {
    add_translations()
    shelve("j", "english", "jps/20:1-14")
    shelve("k", "english", "kjv/20:15-26")
    found = answer_to("hebrew", "20:12-14", "translation=en")
    expect found.covered[1..] == ["jps:en 20:12 j", "kjv:en 20:14 k"]
    expect found.missing == [":en 20:13 not_held"]
    expect found.references[..2] == ["j jps/20:12/1-9", "k kjv/20:17/1-9"]

    divided = answer_to("english", "20:13-16", "translation=en")
    expect divided.is_complete
    expect divided.covered[1..] == ["jps:en 20:13-14 j", "kjv:en 20:15-16 k"]

    shelve("k", "english", "jps/20:15-26")
    whole = answer_to("hebrew", "20:12-14", "translation=en")
    expect whole.is_complete
    expect whole.covered[1..] == ["jps:en 20:12 j", "jps:en 20:13 j+k", "jps:en 20:14 k"]
  })
}

test "a verse that's missing in a language has the most hopeful of its candidates' reasons" {
  with_server(() => {
    add_translations()
    _ = set_available("j", false)
    for (damaged, reason) in [("k", "unavailable"), ("j", "missing_pages")] {
      _ = lose_pages(damaged, "1")
      found = answer_to("english", "20:1", "translation=en")
      expect found.keys == ["mg"] and found.missing == [":en 20:1 {reason}"]
    }
  })
}

test "a translation that she names is no candidate for its language" {
  with_server(() => {
    add_translations()
    found = answer_to("english", "20:1", "jps translation=ru translation=en")
    expect found.keys == ["j", "k", "mg"] and not found.is_complete
    expect found.covered == ["original 20:1 mg", "jps 20:1 j", "kjv:en 20:1 k"]
    expect found.missing == [":ru 20:1 not_held"]
    expect answer_to("english", "20:1", "jps kjv translation=ru translation=en").missing
      == [":ru 20:1 not_held", ":en 20:1 not_held"]
  })
}

test "a search follows the languages that the texts have now" {
  with_server(() => {
    add_translations()
    refusal = ask("english", "20:1", "translation=en translation=fr")
    expect refusal.status() == 422 and refusal.text_at("code") == "unknown_language"
    expect refusal.text_at("field") == "translation"

    add_entries("texts/jps")
    found = answer_to("english", "20:13-17", with_english)
    expect found.is_complete and found.keys == ["k", "mg"]
  })
}

test "a search may have three well-formed languages, however often each, besides its 30 texts" {
  with_server(() => {
    add_translations()
    for language in ["de", "fr"] { _ = put_translation(language, language) }
    texts = List.filled_by(30, i => "t{i}")
    for text in texts { add_entries("texts/{text}") }
    three = "translation=ru translation=de translation=ru translation=en translation=de"
    found = answer_to("english", "20:1", "{three} {texts.join(" ")}")
    expect found.missing[30..] == [":ru 20:1 not_held", ":de 20:1 not_held"]
    expect found.covered == ["original 20:1 mg", "jps:en 20:1 j"]

    for more in ["{three} translation=fr", "translation=EN", "translation=", "translation=en,ru"] {
      refusal = ask("english", "20:1", more)
      expect refusal.status() == 400 and refusal.text_at("field").starts_with("translation")
    }
  })
}

test "languages match only if they're spelled alike" {
  with_server(() => {
    add_psalm()
    expect put_translation("nab", "en-us").status() == 200
    expect put_volume("n", "eng", "nab/3/1", "ps").status() == 204
    refusal = ask("eng", "3", "translation=en", "ps")
    expect refusal.status() == 422 and refusal.text_at("code") == "unknown_language"

    expect put_translation("neb", "en").status() == 200
    general = answer_to("eng", "3", "translation=en", "ps")
    expect general.keys == ["k"] and general.missing == [":en 3:0-8 not_held"]
    american = answer_to("eng", "3", "translation=en-us", "ps")
    expect american.is_complete and american.keys == ["k", "n"]
  })
}
