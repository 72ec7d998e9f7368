import ./samples { numbering_of, volume_of }

// The teacher's last two verses share a position, which the other edition divides in another way.
const hers: Str = "1:1=1 1:2 1:3-4=2"
const other: Str = "5:1=1 5:2-4=2"

fn whole_chapter() -> Passage { Passage.of(hers, numbering_of(hers).verses) }

fn stock_of(volumes: [Volume]) -> Stock {
  Stock.of(whole_chapter(), volumes, volumes.map(_ => true), "rashi")
}

test "a cited verse is covered by itself in its own edition, and by whole positions in any other" {
  (own, part) = (volume_of("a", hers, "rashi/1:1-3/1"), volume_of("b", other, "rashi/5:3-4/1"))
  expect stock_of([own, copy part]).covered(whole_chapter()) == [true, false, true, false]
  expect stock_of([part, volume_of("c", other, "rashi/5:2/1")]).covered(whole_chapter())
    == [false, false, true, true]
}

test "shares are needed only while a verse rests on them, and count only while they're complete" {
  passage = whole_chapter()
  volumes = [
    volume_of("a", hers, "rashi/1:3-4/1"),
    volume_of("b", other, "rashi/5:2/1"),
    volume_of("c", other, "rashi/5:3-4/1"),
  ]

  var stock = stock_of(volumes)
  is_covered = stock.covered(passage)
  share = numbering_of(other).verses[1]
  for i, volume in volumes { expect not stock.needs(i, volume, passage, is_covered) }
  expect stock.served_by(volumes[0], passage.verses[2], passage) == [2]
  expect stock.served_by(volumes[1], share, passage) == [2, 3]

  if each(false, true) {
    stock.remove(0, volumes[0], passage)
    expect stock.needs(1, volumes[1], passage, is_covered)
  } else {
    stock.remove(2, volumes[2], passage)
    expect stock.needs(0, volumes[0], passage, is_covered)
    expect stock.served_by(volumes[1], share, passage).is_empty()
  }

  expect stock.covered(passage) == is_covered
}
