import ./samples { numbering_of, volume_of }
import ./wishes { Wish }

const hers: Str = "1:1-3=1-3"
const divided: Str = "5:1=1 5:2-5=2 5:6=3"

// Returns the keys in order, for a search whose verses can all be had.
fn ranked(volumes: [Volume]) -> Text {
  passage = Passage.of(hers, numbering_of(hers).verses)
  wish = Wish.named("rashi")
  all = volumes.map(_ => true)
  pools = [Pool.of(passage, volumes, all, wish)]
  order = least_useful_first(passage, volumes, pools, all, is_kept: volumes.map(_ => false))
  order.map(i => volumes[i].key).join("")
}

test "the first volume that has everything is the last to go, in any edition" {
  expect ranked([
    volume_of("a", hers, "rashi/1:1-2/1"),
    volume_of("b", divided, "rashi/5:1-6/1"),
    volume_of("c", hers, "rashi/1:1-3/1"),
  ]) == "cab"
}

test "of volumes that only have shares, the smallest go first, and then the later copies" {
  expect ranked([
    volume_of("a", divided, "rashi/5:2/1"),
    volume_of("b", divided, "rashi/5:2-3/1"),
    volume_of("c", divided, "rashi/5:2-3/1"),
    volume_of("d", divided, "rashi/5:4-6/1"),
  ]) == "acbd"
}

test "volumes are picked just as they would be if all were counted afresh each time" (
  sets: List<List<u8>>,
) {
  offers = sets.map(set => Offer { pieces: Set.of(set.map(n => Size(n % 16))).keys() })
  var left = BitSet().complement(below: 12)
  var expected = List.filled(offers.size, false), rest = copy left
  while offers.any(offer => offer.pieces.any(piece => rest.has(piece))) {
    best = offers.find_max_by(offer => offer.pieces.count(piece => rest.has(piece))) else break
    expected[best] = true
    rest.remove_all(BitSet.of(offers[best].pieces))
  }

  expect pick_greedily(edit left, offers) == expected and left.list() == rest.list()
}
