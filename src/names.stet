// What the catalog's records are called.
import unicode

const key_bytes = ascii_set_where(c => c is 'a'..='z' | '0'..='9' | '-')

// The name that a cataloger gives a record, and that paths and searches use for it.
pub type Slug = Text
  where 1 <= it.size <= 64 and it.bytes.all(c => key_bytes.has(c)),
    "must be 1 to 64 lower-case letters, digits and hyphens"

// What people read, in any language.
pub type Title = Text
  where not unicode.trim(it).is_empty() and it.char_count() <= 300,
    "must be 1 to 300 characters, and not blank"

pub spec fn are_distinct(names: [Text]) -> Bool {
  every i in 0..names.size {
    every j in i + 1..names.size { names[i] != names[j] }
  }
}
