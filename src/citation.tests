test "a range may stay in its chapter or run into another" {
  first = Ref { chapter: 20, verse: 13 }
  expect VerseRange.read("20:13") == VerseRange { first, last: first }
  expect VerseRange.read("20:13-17") == VerseRange { first, last: Ref { chapter: 20, verse: 17 } }
  expect VerseRange.read("20:13-21:4") == VerseRange { first, last: Ref { chapter: 21, verse: 4 } }
  expect VerseRange.read("20:13-20:17") == VerseRange.read("20:13-17")
}

test "numbers without a colon are whole chapters" {
  expect Citation.read("20") == :chapters(Span { first: 20, last: 20 })
  expect Citation.read("9-10") == :chapters(Span { first: 9, last: 10 })
}

test "a citation that's malformed, backward or out of range is refused" {
  text = each(
    "",
    "20:",
    ":1",
    "20:1-",
    "-20",
    "20-21:4",
    "20:1:2",
    "20:1-2-3",
    "+20:1",
    "20: 1",
    "2a",
    "20:17-13",
    "21:1-20:30",
    "21-20",
    "0",
    "0:1",
    "10000:1",
    "1:10000",
    "50001",
    "1:99999999999999999999",
  )
  expect Citation.read(text) is none
}

test "a citation reads back from what it prints" (citation: Citation) {
  expect Citation.read("{citation}") == citation
}

test "any text is either refused or read as a citation that reads back" (text: Text) {
  if Citation.read(text) is some(citation) { expect Citation.read("{citation}") == citation }
}
