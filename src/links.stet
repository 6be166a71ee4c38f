// Finds the old code of a record with any earlier one as its base, without reading either.
//
// Two sorted records first differ at the smallest offset of the codes between them, and the last
// code with that offset has the later record's value. So each code is linked to the nearest one
// before it that has a smaller offset, and a search follows those links until it would pass the
// base.

import ./code { Code }

// previous[i] is the position that the code at start + i is linked to. A code with no smaller
// offset before it is linked to start.
internal type Links { start: Int, previous: List<Int> }

internal fn Links.new() -> Links { Links { start: 0, previous: [] } }

// Forgets the links that it had, and links codes[start..end].
internal fn Links.build(edit self, codes: [Code], start: Int, end: Int) {
  @start = start
  @previous.clear()
  @previous.push(start)
  for position in start + 1..end {
    var link = position - 1
    while link > start and not codes[link].differs_sooner(codes[position]) {
      link = @previous[link - start]
    }

    @previous.push(link)
  }
}

// Each link leads to a smaller offset, so this takes no more steps than the record has words.
internal fn Links.code_between(self, codes: [Code], base: Int, position: Int) -> Code {
  require @start <= base < position

  var at = position
  while @previous[at - @start] > base { at = @previous[at - @start] }
  codes[at]
}
