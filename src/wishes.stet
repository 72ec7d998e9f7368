// What a teacher asks for: a text by its name, or any translation into a language.
import ./holdings { Volume }
import ./numbering { Verse }
import ./stock { covers }

// The candidates are the texts that would do, in order of their keys. A text that she names has no
// language, and is its own one candidate.
pub data Wish { language: Text?, candidates: List<Text> }
  where language is not none or candidates.size == 1,
    every c in 1..candidates.size { candidates[c - 1] < candidates[c] }

pub fn Wish.named(text: Str) -> Wish { Wish { language: none, candidates: [text] } }

// Whether the volumes that are taken have all of a verse in some one candidate.
pub spec fn meets(volumes: [Volume], is_taken: [Bool], cited: Str, wish: Wish, verse: Verse) -> Bool {
  any text in wish.candidates { covers(volumes, is_taken, cited, text, verse) }
}
