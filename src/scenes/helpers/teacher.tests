// The searches that a teacher sends, and a short way to write what she's told.
import json
import server/scenarios { Reply, anonymous }
import /src/answer { Answer }

// Each word of `more` names a text, unless it's a whole parameter, such as "translation=en".
pub fn ask(edition: Str, passage: Str, more: Str = "", work: Str = "exodus") -> Reply {
  rest = more.words().map(word => if word.has('=') { "&{word}" } else { "&with={word}" }).join("")
  anonymous().get("/search?work={work}&edition={edition}&passage={passage}{rest}")
}

// An answer, with a line of text for each of its volumes and lines.
pub data Outline {
  is_complete: Bool,
  keys: List<Text>,
  references: List<Text>,  // Such as "mg original/20:13/1-9 rashi/20:13/5".
  covered: List<Text>,     // Such as "rashi 20:13-14 a+b".
  missing: List<Text>,     // Such as "rashi 20:15 not_held".
}

pub fn answer_to(edition: Str, passage: Str, more: Str = "", work: Str = "exodus") -> Outline {
  found = json.decode<Answer>(ask(edition, passage, more, work).body)
  expect found.is_complete == found.missing.is_empty()
  Outline {
    is_complete: found.is_complete,
    keys: found.volumes.map(volume => volume.key),
    references: found.volumes.map(volume => {
      "{volume.key} {volume.references.map(it => "{it.text}/{it.verses}/{it.pages}").join(" ")}"
    }),
    covered: found.covered.map(line => {
      "{label(line.text, line.language)} {line.verses} {line.volumes.join("+")}"
    }),
    missing: found.missing.map(line => {
      "{label(line.text, line.language)} {line.verses} {line.reason.name}"
    }),
  }
}

// Returns a line's text and language, as in "rashi", "jps:en" or ":en".
fn label(text: Text?, language: Text?) -> Text {
  (text else "") + (language.map(name => ":{name}") else "")
}
