import bitset { BitSet }

// Reads positions such as "123/45", which has a digit for each and a slash between texts.
fn units(text: Str) -> Coverage {
  Coverage { by_text: text.split('/').map(part => BitSet.of(part.bytes.map(c => Int(c - '0')))) }
}

fn chosen(needed: Str, offers: Str) -> List<Bool> {
  choose(units(needed), offers.words().map(offer => units(offer)))
}

test "one offer that has everything is preferred to several that share it" {
  expect chosen("12/12", "12 /12 12/12") == [false, false, true]
}

test "the largest offer is dropped if the others turn out to have all of it" {
  expect chosen("123456", "2345 123 456") == [false, true, true]
}

test "of two copies, the first is chosen" { expect chosen("12", "3 12 12") == [false, true, false] }

test "what nobody offers doesn't stop the rest from being supplied" {
  expect chosen("12/1", "1 9") == [true, false]
  expect chosen("12", "").is_empty()
}
