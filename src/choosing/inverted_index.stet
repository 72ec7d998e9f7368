// Turns lists of numbers inside out, to tell which of the lists have a number.

// Those of a number are in `lists`, from its start to the next number's.
pub type InvertedIndex { starts: List<u32>, lists: List<u32> }

// `numbers_of` returns the list at each index below `count`.
pub fn InvertedIndex.of(count: Size, numbers_of: fn(Size) -> [Size]) -> InvertedIndex {
  var starts: List<u32> = [0]
  for i in 0..count {
    for number in numbers_of(i) {
      starts.grow_to(number + 2, 0)
      starts[number] += 1
    }
  }

  for number in 1..starts.size { starts[number] += starts[number - 1] }
  var lists = List.filled(Int(starts[starts.size - 1]), u32(0))
  for i in reverse 0..count {
    for number in numbers_of(i) {
      starts[number] -= 1
      lists[starts[number]] = u32(i)
    }
  }

  InvertedIndex { starts, lists }
}

// Returns the indexes of the lists that have a number, in order.
pub fn InvertedIndex.with_number(self, number: Size) -> [u32] {
  if number + 1 < @starts.size { @lists[@starts[number]..@starts[number + 1]] } else { [] }
}

test "it finds just the lists that have a number" (sets: List<List<u8>>) {
  lists = sets.map(set => Set.of(set.map(n => Size(n % 8))).keys())
  index = InvertedIndex.of(lists.size, i => lists[i])
  for number in 0..10 {
    expect index.with_number(number)
      == List.filled_by(lists.size, i => u32(i)).filter(i => lists[i].has(number))
  }
}
