// Counts who has each number, such as the volumes that have each verse, so that one step tells
// whether anyone else has it. Only proofs know who they are.

pub type Tally<Owner: Key + Copy> {
  counts: List<u32> = [],
  owners: ProofOnly<SpecMap<Int, SpecSet<Owner>>> = proof_only(SpecMap<Int, SpecSet<Owner>>()),
}
  claim every number: Int {
    (@counts.get(number) else 0) == owners_of(number, @owners).size()
  }

spec fn owners_of<Owner: Key>(number: Int, all: SpecMap<Int, SpecSet<Owner>>) -> SpecSet<Owner> {
  all.get(number) else SpecSet<Owner>()
}

pub fn Tally.new<Owner: Key + Copy>() -> Tally<Owner> {
  claim every number: Size {
    every owner: Owner { not result.has(number, owner) }
  }

  Tally<Owner> {}
}

pub spec fn Tally.has(self, number: Size, owner: Owner) -> Bool {
  owners_of(number, @owners).has(owner)
}

fn Tally.add(edit self, number: Size, owner: Owner) {
  proved require not @has(number, owner)
  claim every n: Size {
    every other: Owner {
      @has(n, other) == ((old self).has(n, other) or (n == number and other == owner))
    }
  }

  @counts.grow_to(number + 1, 0)
  @counts[number] += 1
  @owners = proof_only(@owners.with_entry(number, owners_of(number, @owners).with_key(owner)))
}

fn Tally.remove(edit self, number: Size, owner: Owner) {
  proved require @has(number, owner)
  claim every n: Size {
    every other: Owner {
      @has(n, other) == ((old self).has(n, other) and not (n == number and other == owner))
    }
  }

  @counts[number] -= 1
  @owners = proof_only(@owners.with_entry(number, owners_of(number, @owners).without(owner)))
}

pub spec fn are_rising(numbers: [Size]) -> Bool {
  every i in 0..numbers.size {
    every j in i + 1..numbers.size { numbers[i] < numbers[j] }
  }
}

pub fn Tally.add_all(edit self, numbers: [Size], owner: Owner) {
  proved require are_rising(numbers) and every number in numbers { not @has(number, owner) }
  claim every n: Size {
    every other: Owner {
      @has(n, other) == ((old self).has(n, other) or (numbers.has(n) and other == owner))
    }
  }

  for number in numbers { @add(number, owner) }
}

pub fn Tally.remove_all(edit self, numbers: [Size], owner: Owner) {
  proved require are_rising(numbers) and every number in numbers { @has(number, owner) }
  claim every n: Size {
    every other: Owner {
      @has(n, other) == ((old self).has(n, other) and not (numbers.has(n) and other == owner))
    }
  }

  for number in numbers { @remove(number, owner) }
}

pub fn Tally.anyone_has(self, number: Size) -> Bool {
  claim result == any owner: Owner { @has(number, owner) }

  number < @counts.size and @counts[number] > 0
}

// Whether this owner of the number is its only one.
pub fn Tally.alone_has(self, number: Size, owner: Owner) -> Bool {
  proved require @has(number, owner)
  claim result == every other: Owner { other == owner or not @has(number, other) }

  @counts[number] == 1
}

test "a number is had until its last owner gives it up" {
  var tally = Tally<Int>()
  for owner in [1, 2] { tally.add_all([3, 5], owner) }
  expect tally.anyone_has(5) and not tally.anyone_has(4) and not tally.anyone_has(6)
  expect not tally.alone_has(5, 1)
  tally.remove_all([5], 2)
  expect tally.alone_has(5, 1)
  tally.remove_all([5], 1)
  expect not tally.anyone_has(5) and tally.anyone_has(3)
}
