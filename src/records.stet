// The rows or the tiles that have been read from one table, by their numbers. A census looks up
// millions of cells, which a Map would slow down by a fifth. A plan reads only a few dozen records,
// of up to a million, so the places are in pages that are only filled as they're needed.
const page_size = 1024

pub type Records {
  pages: List<List<u32>> = [],  // for each number, 1 more than its index in `contents`, or else 0
  contents: List<List<u8>> = [],
}
  claim every page in @pages {
    every place in page { place <= @contents.size }
  }

pub fn Records.new() -> Records {
  claim every number: Size { not result.has(number) }

  Records {}
}

inline fn Records.place(self, number: Size) -> u32 {
  page = @pages.get(number / page_size) else return 0
  page.get(number % page_size) else 0
}

pub inline fn Records.has(self, number: Size) -> Bool { @place(number) > 0 }

pub inline fn Records.get(self, number: Size) -> [u8] { @contents[@place(number) - 1] }

pub fn Records.put(edit self, number: Size, take record: List<u8>) {
  claim @has(number) and @get(number) == old record
  claim every other: Size {
    if other != number and @has(other) {
      (old self).has(other) and @get(other) == (old self).get(other)
    }
  }

  @contents.push(record)
  @pages.grow_to(number / page_size + 1, [])
  edit page = @pages[number / page_size]
  page.grow_to(number % page_size + 1, 0)
  page[number % page_size] = u32(@contents.size)
}
