import ./samples { holding_of, stretches_of }

test "a volume holds the positions that its own numbering gives its verses, text by text" {
  holding = holding_of("1:1-3=11-13 2:1=1-2 2:2", "original/1:3-2:2/1-4 rashi/1:1/1")
  expect holding.positions("original").list() == [1, 2, 13]
  expect holding.positions("rashi").list() == [11]
  expect holding.positions("ramban").is_empty()
}

test "a missing page spoils the stretch that it's in, and no other" {
  stretches = "rashi/1:1-2/1-2 rashi/1:3-4/3-5 rashi/1:5-6/6"
  expect holding_of("1:1-6=1-6", stretches, [each(3, 4, 5)]).positions("rashi").list()
    == [1, 2, 5, 6]
  expect holding_of("1:1-6=1-6", stretches, [7]).positions("rashi").count() == 6
}

test "a verse that runs on to a missing page is lost" {
  holding = holding_of("1:1-5=1-5", "rashi/1:1-3/1 rashi/1:3-5/2", [2])
  expect holding.positions("rashi").list() == [1, 2]
}

test "a position that the edition divides takes all of its verses" {
  map = "1:1=1 1:2-4=2"
  expect holding_of(map, "rashi/1:1-3/1").positions("rashi").list() == [1]
  expect holding_of(map, "rashi/1:1-3/1 rashi/1:4/2").positions("rashi").list() == [1, 2]
}

test "references are in the volume's own numbers and order, with the pages of each stretch" {
  holding = holding_of("1:1-2=3-4 2:1=5 2:2 2:3-4=1-2 2:5=9", "rashi/1:1-2:3/7-8 rashi/2:3-5/9")
  expect holding.references("rashi", BitSet.of([1, 2, 4, 5]))
    == stretches_of("rashi/1:2-2:1/7-8 rashi/2:3/7-8 rashi/2:3-4/9")
}

test "no reference leads to a verse that runs on to a missing page" {
  holding = holding_of("1:1-5=1-5", "rashi/1:1-3/1 rashi/1:3-5/2", [2])
  expect holding.references("rashi", BitSet.of([2, 3, 4])) == stretches_of("rashi/1:2/1")
}
