import ./samples { holding_of, stretches_of }

fn Holding.readable(self, text: Str) -> Text {
  verses = @readable_verses(text).map(w => @numbering.verses[w].at)
  verses.map(at => "{at.chapter}:{at.verse}").join(" ")
}

test "a volume has the verses that its own numbering puts in its stretches, text by text" {
  holding = holding_of("1:1-3=11-13 2:1=1-2 2:2", "original/1:3-2:2/1-4 rashi/1:1/1")
  expect holding.readable("original") == "1:3 2:1 2:2"
  expect holding.readable("rashi") == "1:1"
  expect holding.readable("ramban").is_empty()
}

test "a missing page spoils the stretch that it's in, and no other" {
  stretches = "rashi/1:1-2/1-2 rashi/1:3-4/3-5 rashi/1:5-6/6"
  expect holding_of("1:1-6=1-6", stretches, [each(3, 4, 5)]).readable("rashi") == "1:1 1:2 1:5 1:6"
  expect holding_of("1:1-6=1-6", stretches, [7]).readable_verses("rashi").size == 6
}

test "a verse that runs on to a missing page is lost" {
  holding = holding_of("1:1-5=1-5", "rashi/1:1-3/1 rashi/1:3-5/2", [2])
  expect holding.readable("rashi") == "1:1 1:2"
}

test "references are in the volume's own numbers and order, with the pages of each stretch" {
  holding = holding_of("1:1-2=3-4 2:1=5 2:2 2:3-4=1-2 2:5=9", "rashi/1:1-2:3/7-8 rashi/2:3-5/9")
  expect holding.references("rashi", BitSet.of([1, 2, 4, 5]))
    == stretches_of("rashi/1:2-2:1/7-8 rashi/2:3/7-8 rashi/2:3-4/9")
}
