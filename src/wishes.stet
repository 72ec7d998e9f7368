// What a teacher asks for: a text by its name, or any translation into a language.
import ./holdings { Volume }
import ./names { are_distinct }
import ./numbering { Verse }
import ./passage { Passage }
import ./text_cover { covers }

// The candidates are the texts that would do, in order of their keys. A text that she names has no
// language, and is its own one candidate.
pub data Wish { language: Text?, candidates: List<Text> }
  where language is not none or candidates.size == 1,
    every c in 1..candidates.size { candidates[c - 1] < candidates[c] }

pub proof fn go_by_key(wish: Wish) {
  claim every c, text in wish.candidates {
    every d in c + 1..wish.candidates.size { text < wish.candidates[d] }
  }
}

pub fn Wish.named(text: Str) -> Wish { Wish { language: none, candidates: [text] } }

// Returns the text that she named, or none if she asked by language.
pub fn Wish.named_text(self) -> Text? {
  claim (result is none) == (@language is not none)
  claim if result is some(text) { @candidates == [text] }

  if @language is none { @candidates[0] } else { none }
}

// Whether no text is named twice, and no language is asked for twice.
pub spec fn are_all_different(wishes: [Wish]) -> Bool {
  every i in 0..wishes.size {
    every j in i + 1..wishes.size { differ(wishes[i], wishes[j]) }
  }
}

pub spec fn differ(a: Wish, b: Wish) -> Bool {
  a.language != b.language or a.named_text() != b.named_text()
}

// Returns the named texts, and then the languages. `translations` has each candidate's language.
pub fn for_search(texts: [Text], languages: [Text], translations: Map<Text, Text>) -> List<Wish> {
  proved require are_distinct(texts) and are_distinct(languages)
  claim result.size == texts.size + languages.size and are_all_different(result)
  claim every wish_index, text in texts { result[wish_index].named_text() == text }
  claim every i, language in languages {
    wish = result[texts.size + i]
    wish.language == language and every text: Text {
      wish.candidates.has(text) == (translations.get(text) == language)
    }
  }

  texts.map(Wish.named) + languages.map(language => {
    candidates = translations.keys().filter(text => translations[text] == language)
    Wish { language, candidates: candidates.sorted() }
  })
}

// Whether the volumes that are taken have all of a verse in some one candidate.
pub spec fn meets(
  volumes: [Volume],
  is_taken: [Bool],
  cited: Str,
  wish: Wish,
  verse: Verse,
) -> Bool {
  any text in wish.candidates { covers(volumes, is_taken, cited, text, verse) }
}

pub spec fn count_covered(volumes: [Volume], is_taken: [Bool], passage: Passage, text: Str) -> Int {
  passage.verses.count(verse => covers(volumes, is_taken, passage.edition, text, verse))
}

// Whether a text is the first of the candidates in which the taken volumes cover a verse. Those in
// which they cover the most of the passage come first, and then they go by key.
pub spec fn is_given(
  volumes: [Volume],
  is_taken: [Bool],
  passage: Passage,
  wish: Wish,
  text: Text,
  verse: Verse,
) -> Bool {
  wish.candidates.has(text)
    and covers(volumes, is_taken, passage.edition, text, verse)
    and every other in wish.candidates {
      if covers(volumes, is_taken, passage.edition, other, verse) {
        lead = count_covered(volumes, is_taken, passage, text)
          - count_covered(volumes, is_taken, passage, other)
        lead > 0 or (lead == 0 and text <= other)
      }
    }
}

// For a text that she names, a verse is met and given just if it's covered in that text.
pub proof fn a_named_text_stands_alone(
  volumes: [Volume],
  is_taken: [Bool],
  passage: Passage,
  wish: Wish,
  text: Text,
  verse: Verse,
) {
  require wish.named_text() == text
  claim meets(volumes, is_taken, passage.edition, wish, verse)
    == covers(volumes, is_taken, passage.edition, text, verse)
  claim every other: Text {
    is_given(volumes, is_taken, passage, wish, other, verse)
      == (other == text and covers(volumes, is_taken, passage.edition, text, verse))
  }
}
