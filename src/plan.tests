import ./samples { named, numbering_of, volume_of }

data Choice { is_chosen: List<Bool>, is_covered: List<List<Bool>> }

// The teacher's second verse is two verses in the volumes' edition, and her last isn't mapped.
fn plan_for(volumes: [Volume]) -> Choice {
  passage = Passage.of("hers", numbering_of("1:1=1 1:2=2-3 1:3").verses)
  wishes = named("original rashi")
  Plan { is_chosen, given, .. } = Plan.of(passage, wishes, volumes, [])
  Choice { is_chosen, is_covered: given.map(row => row.map(candidate => candidate is not none)) }
}

const map: Str = "5:1-3=1-3"

test "two volumes can cover one verse between them" {
  plan = plan_for([volume_of("a", map, "original/5:1-2/1"), volume_of("b", map, "original/5:3/1")])
  expect plan.is_chosen == [true, true]
  expect plan.is_covered == [[true, true, false], [false, false, false]]
}

test "no volume is suggested for part of a verse that stays missing" {
  plan = plan_for([volume_of("a", map, "rashi/5:1/1"), volume_of("b", map, "rashi/5:2/1")])
  expect plan.is_chosen == [true, false]
  expect plan.is_covered == [[false, false, false], [true, false, false]]
}

test "an unavailable volume is passed over, however much it has" {
  everything = volume_of("a", map, "original/5:1-3/1 rashi/5:1-3/1")
  plan =
    plan_for([Volume { ..everything, is_available: false }, volume_of("b", map, "rashi/5:1-3/1")])
  expect plan.is_chosen == [false, true]
  expect plan.is_covered == [[false, false, false], [true, true, false]]
}

// Reads volumes such as "123/45", which has those verses of the original and of Rashi. She avoids
// those that begin with a "!".
fn chosen(passage: Str, offers: Str) -> List<Bool> {
  volumes = offers.words().map(offer => {
    (original, rashi) = offer.trim_prefix("!").cut('/')
    stretches = original.bytes.map(c => "original/1:{Char(c)}/1")
      + (rashi else "").bytes.map(c => "rashi/1:{Char(c)}/1")
    volume_of(offer, "1:1-9=1-9", stretches.join(" "))
  })

  cited = Passage.of(each("hers", "1:1-9=1-9"), numbering_of("1:{passage}={passage}").verses)
  avoided = volumes.map(volume => volume.key).filter(key => key.starts_with("!"))
  Plan.of(cited, named("original rashi"), volumes, avoided).is_chosen
}

test "one volume that has everything is preferred to several that share it" {
  expect chosen("1-2", "12 /12 12/12") == [false, false, true]
}

test "the largest volume is dropped if the others turn out to have all of it" {
  expect chosen("1-6", "2345 123 456") == [false, true, true]
}

test "of two copies, the first is chosen" {
  expect chosen("1-2", "3 12 12") == [false, true, false]
}

test "what no volume has doesn't stop the rest from being covered" {
  expect chosen("1-2", "1 9") == [true, false]
  expect chosen("1-2", "").is_empty()
}

test "other volumes take the place of an avoided one, even if it takes more of them" {
  expect chosen("1-2", "!12/12 1 2 /12") == [false, true, true, true]
}

test "of the volumes that she doesn't avoid, the first that has everything is chosen" {
  expect chosen("1-2", "!12/12 12 12/12 12/12 /12") == [false, false, true, false, false]
}

test "an avoided volume is chosen for a verse that only it has, and then no other is for nothing" {
  expect chosen("1-2", "!12/1 12") == [true, false]
  expect chosen("1-2", "!12/1 12 !/2 /2") == [true, false, false, true]
}

test "avoided volumes are chosen for what the others lack, and not for all that they have" {
  expect chosen("1-3", "!123/1 !123/2 !/12 123") == [false, false, true, true]
  expect chosen("1-4", "!1234/1 !1234/2 !/12 !/3 !/4 1234")
    == [false, false, true, true, true, true]
}

test "the others are chosen for what an unavoidable volume lacks" {
  expect chosen("1-5", "!12345/1 2345/2 2345/3 /23") == [true, false, false, true]
  expect chosen("1-5", "!12345/1 2345/2 2345/3 /23 /4") == [true, false, false, true, true]
}

// Returns the keys of the volumes that are chosen for the original and English. Each volume is
// given by its stretches, and they're called a, b, c and so on.
fn chosen_in_english(stretches: [Str], avoided: [Text] = []) -> Text {
  volumes = List.filled_by(stretches.size, i => volume_of("{Char(u8('a' + i))}", map, stretches[i]))
  passage = Passage.of("hers", numbering_of("1:1=1 1:2=2-3").verses)
  wishes = named("original") + [Wish { language: "en", candidates: ["jps", "kjv"] }]
  is_chosen = Plan.of(passage, wishes, volumes, avoided).is_chosen
  List.filled_by(volumes.size, i => if is_chosen[i] { volumes[i].key } else { "" }).join("")
}

test "a volume is no more useful for having a verse in two translations" {
  expect chosen_in_english(["kjv/5:1-3/1", "jps/5:1-3/1 kjv/5:1-3/1"]) == "a"
}

test "a volume that has halves of a verse in two translations doesn't pass for one that would do" {
  halves = "original/5:1-3/1 jps/5:1-2/1 kjv/5:3/1"
  expect chosen_in_english([halves, "original/5:1-3/1 kjv/5:1-3/1", "jps/5:3/1"]) == "b"
}

test "a verse that's begun in a volume that she needs anyway is finished in that translation" {
  expect chosen_in_english(["original/5:1-3/1 kjv/5:1-2/1", "jps/5:2/1", "jps/5:3/1", "kjv/5:3/1"])
    == "ad"
}

test "part of a verse that its translation can't complete makes a volume no more useful" {
  expect chosen_in_english(["kjv/5:1/1", "jps/5:1-2/1", "kjv/5:2/1", "kjv/5:3/1"]) == "acd"
}

test "one volume is enough if it finishes a verse that an unavoidable one begins" {
  begun = "original/5:1-3/1 jps/5:2/1 kjv/5:2/1"
  others = ["jps/5:1/1 jps/5:2/1", "jps/5:3/1", "jps/5:1-2/1 kjv/5:3/1"]
  expect chosen_in_english([begun] + others, avoided: ["a"]) == "ad"
}

test "one volume is enough if it completes a position that an unavoidable one has a share of" {
  divided = "5:1=1 5:2-3=2 5:4=3"
  volumes = [
    volume_of("a", divided, "original/5:1-2/1"),
    volume_of("b", map, "original/5:2/1"),
    volume_of("c", map, "original/5:3/1"),
    volume_of("d", divided, "original/5:3-4/1"),
  ]

  passage = Passage.of("hers", numbering_of("1:1-3=1-3").verses)
  expect Plan.of(passage, named("original"), volumes, ["a"]).is_chosen == [true, false, false, true]
}
