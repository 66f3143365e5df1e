// The rows or the tiles that have been read from one table, by their numbers. A census looks up
// millions of cells, which a Map would slow down by a fifth, while a plan reads only a few dozen
// records, and mustn't pay much for the others.
pub type Records {
  places: List<u32> = [],  // for each number, 1 more than its index in `contents`, or else 0
  contents: List<List<u8>> = [],
}
  claim every place in @places { place <= @contents.size }

pub fn Records.new() -> Records {
  claim every number: Size { not result.has(number) }

  Records {}
}

pub inline fn Records.has(self, number: Size) -> Bool {
  number < @places.size and @places[number] > 0
}

pub inline fn Records.get(self, number: Size) -> [u8] { @contents[@places[number] - 1] }

pub fn Records.put(edit self, number: Size, take record: List<u8>) {
  claim @has(number) and @get(number) == old record
  claim every other: Size {
    if other != number and @has(other) {
      (old self).has(other) and @get(other) == (old self).get(other)
    }
  }

  @contents.push(record)
  @places.grow_to(number + 1, 0)
  @places[number] = u32(@contents.size)
}
