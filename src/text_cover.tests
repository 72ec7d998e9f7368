import ./samples { numbering_of, volume_of }

// The teacher's last two verses share a position, which the other edition divides in another way.
const hers: Str = "1:1=1 1:2 1:3-4=2"
const other: Str = "5:1=1 5:2-4=2"

fn whole_chapter() -> Passage { Passage.of(hers, numbering_of(hers).verses) }

fn covered_by(volumes: [Volume]) -> List<Bool> {
  TextCover.of(whole_chapter(), volumes, volumes.map(_ => true), "rashi").covered()
}

test "a cited verse is covered by itself in its own edition, and by whole positions in any other" {
  (own, part) = (volume_of("a", hers, "rashi/1:1-3/1"), volume_of("b", other, "rashi/5:3-4/1"))
  expect covered_by([own, copy part]) == [true, false, true, false]
  expect covered_by([part, volume_of("c", other, "rashi/5:2/1")]) == [false, false, true, true]
}

test "shares are needed only while a verse rests on them, and count only while they're complete" {
  passage = whole_chapter()
  volumes = [
    volume_of("a", hers, "rashi/1:3-4/1"),
    volume_of("b", other, "rashi/5:2/1"),
    volume_of("c", other, "rashi/5:3-4/1"),
  ]

  var of_text = TextCover.of(passage, volumes, [true, true, true], "rashi")
  is_covered = of_text.covered()
  for i in 0..3 { expect of_text.lost_without(i, is_covered).is_empty() }
  expect of_text.served_by_verse(0, 2) == [2] and of_text.served_by_verse(1, 1) == [2, 3]

  if each(false, true) {
    of_text.remove(0)
    expect of_text.lost_without(1, is_covered) == [2, 3]
  } else {
    of_text.remove(2)
    expect of_text.lost_without(0, is_covered) == [2, 3]
      and of_text.served_by_verse(1, 1).is_empty()
  }

  expect of_text.covered() == is_covered
}
