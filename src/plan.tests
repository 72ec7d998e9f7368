import ./samples { numbering_of, volume_of }

// The teacher's second verse is two verses in the volumes' edition, and her last isn't mapped.
fn plan_for(volumes: [Volume]) -> Plan {
  make(numbering_of("1:1=1 1:2=2-3 1:3").verses, ["original", "rashi"], volumes)
}

const map: Str = "5:1-3=1-3"

test "two volumes can cover one verse between them" {
  plan = plan_for([volume_of("a", map, "original/5:1-2/1"), volume_of("b", map, "original/5:3/1")])
  expect plan.is_chosen == [true, true]
  expect plan.is_covered == [[true, true, false], [false, false, false]]
}

test "no volume is suggested for part of a verse that stays missing" {
  plan = plan_for([volume_of("a", map, "rashi/5:1/1"), volume_of("b", map, "rashi/5:2/1")])
  expect plan.is_chosen == [true, false]
  expect plan.is_covered == [[false, false, false], [true, false, false]]
}

test "an unavailable volume is passed over, however much it has" {
  everything = volume_of("a", map, "original/5:1-3/1 rashi/5:1-3/1")
  plan =
    plan_for([Volume { ..everything, is_available: false }, volume_of("b", map, "rashi/5:1-3/1")])
  expect plan.is_chosen == [false, true]
  expect plan.is_covered == [[false, false, false], [true, true, false]]
}
