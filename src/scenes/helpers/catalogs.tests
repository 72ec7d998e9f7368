// The catalogs that several subjects' tests start from.
import ./cataloger { add_entries, put_map, put_translation, put_volume, shelve }

// Three editions of the Ten Commandments. Positions 13 to 16 are one verse in the first edition and
// four in the second. The third starts a new chapter before them, and has a verse of its own.
pub fn add_exodus() {
  add_entries("works/exodus texts/rashi texts/ramban texts/onkelos")
  add_entries("editions/hebrew editions/english editions/odd")
  for (edition, runs) in [
    ("hebrew", "20:1-12=1-12 20:13=13-16 20:14-23=17-26 21:1-10=27-36"),
    ("english", "20:1-26=1-26 21:1-10=27-36"),
    ("odd", "20:1-12=1-12 21:1-4=13-16 21:5 21:6-25=17-36"),
  ] {
    expect put_map(edition, "exodus", runs).status() == 204
  }
}

// Exodus 20 in two editions. `mg` has the original and two commentaries, and `j` and `k` each have
// an English translation. No volume has the Russian one.
pub fn add_translations() {
  add_entries("works/exodus texts/rashi texts/ramban editions/english editions/hebrew")
  for (key, language) in [("jps", "en"), ("kjv", "en"), ("synodal", "ru")] {
    expect put_translation(key, language).status() == 200
  }

  expect put_map("english", "exodus", "20:1-26=1-26").status() == 204
  expect put_map("hebrew", "exodus", "20:1-12=1-12 20:13=13-16 20:14-23=17-26").status() == 204
  shelve("mg", "hebrew", "original/20 rashi/20 ramban/20")
  shelve("j", "hebrew", "jps/20")
  shelve("k", "english", "kjv/20")
}

// Psalm 3, whose heading is verse 1 in one edition and verse 0 in the other. `k` has all of it.
pub fn add_psalm() {
  add_entries("works/ps editions/heb editions/eng")
  expect put_map("heb", "ps", "3:1-9=1-9").status() == 204
  expect put_map("eng", "ps", "3:0-8=1-9").status() == 204
  expect put_volume("k", "eng", "original/3/1", "ps").status() == 204
}
