import ./samples { numbering_of, range }

test "cited verses are found by position, and by their own numbers" {
  passage = Passage.of("any", numbering_of("1:1=4-5 1:2 2:1-2=5").verses)
  expect passage.verses_at(4) == [0] and passage.verses_at(5) == [0, 2, 3]
  expect passage.verses_at(6).is_empty()
  expect passage.index_of(range("2:1").first) == 2
  expect passage.index_of(range(each("1:0", "1:3", "2:3")).first) is none
}
