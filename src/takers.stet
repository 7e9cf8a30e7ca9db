// Chooses the piece that each scrap goes to, in rounds. Throughout, the layout's regions are the
// pieces, and `takers` has the piece that each one is part of so far. That's itself if it isn't a
// scrap, and none for a scrap that's still waiting.

import ./layout { Layout }

// Returns the position of the piece that each piece goes to. That's its own, unless it's a scrap
// that some round finds a neighbor for.
pub fn takers_of(are_scraps: [Bool], layout: Layout) -> List<Size> {
  proved require layout.region_count == are_scraps.size

  claim result.size == are_scraps.size
  claim every at, taker in result {
    taker < are_scraps.size and (taker == at or (are_scraps[at] and not are_scraps[taker]))
  }

  // The result is how things stand after some rounds, when one more would change nothing.
  claim any history: History {
    history.is_played(are_scraps, layout)
      and is_round(history.last(), history.last(), layout)
      and every at, taker in result { taker == (history.last()[at] else at) }
  }

  // No scrap is left beside a piece that isn't one, or beside what such a piece has taken.
  claim every at, taker in result {
    every other, others_taker in result {
      every walk in 0..layout.on_left.size {
        if is_between(walk, at, other, layout) and are_scraps[taker] { are_scraps[others_taker] }
      }
    }
  }

  var borders = List.filled(are_scraps.size, List<Size>())
  for walk, side in layout.on_left {
    invariant every at, border in borders {
      if are_scraps[at] { identical(border, border_of(at, layout, walk)) }
    }

    if side is some(piece) and are_scraps[piece] { borders[piece].push(walk) }
  }

  var takers = List<Size?>.filled_by(are_scraps.size, at => if are_scraps[at] { none } else { at })
  all = List<Size>.filled_by(takers.size, at => at)
  var due = all.filter(at => are_scraps[at])
  prove every at in 0..takers.size { due.has(at) == are_scraps[at] } by { prove all[at] == at }

  spec var history = History { states: [takers] }

  // Each round but the last gives a scrap away, so none is still due when these run out.
  for round in 0..are_scraps.size + 1 {
    invariant due.is_empty() or round + takers.count(taker => taker is none) <= are_scraps.size
    invariant every at, taker in takers {
      if are_scraps[at] {
        if taker is some(it) { it < takers.size and not are_scraps[it] }
      } else {
        taker == at
      }
    }

    // A scrap that isn't due has nowhere to go, so none has once the list is empty.
    invariant are_due(due, takers, layout)
    invariant history.is_played(are_scraps, layout) and identical(history.last(), takers)

    if due.is_empty() { break }
    due = play_round(edit takers, due, borders, layout)
    spec history = History { states: history.states + [takers] }
  }

  List<Size>.filled_by(takers.size, at => takers[at] else at)
}

// Gives each scrap that's due to a neighbor, if it has one, and returns those that are due next.
// Trying only those keeps a long chain of scraps from taking the square of its length.
fn play_round(
  edit takers: [Size?],
  due: [Size],
  borders: [List<Size>],
  layout: Layout,
) -> List<Size> {
  proved require layout.region_count == takers.size
  proved require are_due(due, takers, layout) and borders.size == takers.size
  proved require every at, border in borders {
    if takers[at] is none {
      identical(border, border_of(at, layout, layout.on_left.size))
    }
  }

  spec before = old takers
  claim is_round(before, takers, layout) and are_due(result, takers, layout)
  claim takers.count(it => it is none) + min(result.size, 1) <= before.count(it => it is none)

  choices = due.map(scrap => best_taker(borders[scrap], takers, layout))
  var moved = List<Size>()
  for done, scrap in due {
    invariant takers.size == before.size
    invariant every at in moved { at < takers.size and before[at] is none }
    invariant every at, taker in takers {
      if moved.has(at) {
        taker is not none and is_best(taker, borders[at], before, layout)
      } else {
        taker == before[at]
      }
    }

    invariant every at in 0..done { choices[at] is none or moved.has(due[at]) }
    invariant takers.count(it => it is none) + min(moved.size, 1) <= before.count(it => it is none)

    takers[scrap] = choices[done] else continue
    moved.push(scrap)
  }

  waiting_beside(moved, borders, takers, layout)
}

// Returns each waiting scrap that's beside one of these, once.
fn waiting_beside(
  scraps: [Size],
  borders: [List<Size>],
  takers: [Size?],
  layout: Layout,
) -> List<Size> {
  proved require layout.region_count == takers.size
  proved require every scrap in scraps {
    scrap < borders.size and borders[scrap].all(walk => walk < layout.on_left.size)
  }

  claim scraps.size > 0 or result.is_empty()
  claim every piece in result { piece < takers.size and takers[piece] is none }
  claim every scrap in scraps {
    every walk in borders[scrap] {
      if layout.on_left[back_along(walk)] is some(piece) {
        result.has(piece) or takers[piece] is not none
      }
    }
  }

  var found = Set<Size>()
  for scrap in scraps {
    for walk in borders[scrap] {
      if layout.on_right(walk) is some(piece) and takers[piece] is none { found.add(piece) }
    }
  }

  found.keys()
}

// Returns the piece that has the most of a scrap's border on its other side, if any has some.
fn best_taker(border: [Size], takers: [Size?], layout: Layout) -> Size? {
  proved require layout.region_count == takers.size
  proved require border.all(walk => walk < layout.on_left.size)

  claim is_best(result, border, takers, layout)

  var shared = Map<Size, F64>()
  for done, walk in border {
    invariant every other: Size {
      shared.has(other) == any at in 0..done { across(border[at], takers, layout) == other }
    }

    invariant every other: Size {
      identical(shared.get(other) else 0.0, shared_length(border[..done], other, takers, layout))
    }

    neighbor = layout.on_right(walk) else continue
    taker = takers[neighbor] else continue
    shared.get_or_insert(taker, 0.0) += layout.segments[walk / 2].length()
  }

  shared.entry_list().max_by(it => it.value)?.key
}

// The takers at first, and after each round.
spec data History { states: List<List<Size?>> }

spec fn History.last(self) -> [Size?] { @states.last() else [] }

spec fn History.is_played(self, are_scraps: [Bool], layout: Layout) -> Bool {
  @states.size > 0
    and (every takers in @states { takers.size == are_scraps.size })
    and (every at, taker in @states[0] {
      if are_scraps[at] { taker is none } else { taker is some(it) and it == at }
    })
    and every at in 1..@states.size { is_round(@states[at - 1], @states[at], layout) }
}

// Each waiting scrap chooses by how things stood before the round, and nothing else changes.
spec fn is_round(before: [Size?], after: [Size?], layout: Layout) -> Bool {
  after.size == before.size and every at, taker in before {
    if taker is none {
      is_best(after[at], border_of(at, layout, layout.on_left.size), before, layout)
    } else {
      after[at] == taker
    }
  }
}

// The choice is across the border, and no other has more of it. It's only none if nothing is.
spec fn is_best(choice: Size?, border: [Int], takers: [Size?], layout: Layout) -> Bool {
  taker = choice else return every walk in border { across(walk, takers, layout) is none }
  (any walk in border { across(walk, takers, layout) == taker }) and every walk in border {
    if across(walk, takers, layout) is some(other) {
      not (shared_length(border, other, takers, layout)
        > shared_length(border, taker, takers, layout))
    }
  }
}

// These scraps are waiting, and no other that's waiting has anywhere to go.
spec fn are_due(due: [Size], takers: [Size?], layout: Layout) -> Bool {
  (every scrap in due { scrap < takers.size and takers[scrap] is none })
    and every walk, side in layout.on_left {
      if side is some(scrap) and takers.get(scrap) is some(none) {
        due.has(scrap) or across(walk, takers, layout) is none
      }
    }
}

// Returns those of the first `count` walks that have the piece on their left.
spec fn border_of(piece: Int, layout: Layout, count: Int) -> [Int] {
  claim every walk in result { 0 <= walk < count and is_on_left(piece, walk, layout) }
  claim every walk in 0..count { result.has(walk) or not is_on_left(piece, walk, layout) }

  if count <= 0 { return [] }
  earlier = border_of(piece, layout, count - 1)
  if is_on_left(piece, count - 1, layout) { earlier + [count - 1] } else { earlier }
}

spec fn is_on_left(piece: Int, walk: Int, layout: Layout) -> Bool {
  layout.on_left.get(walk) is some(some(own)) and own == piece
}

spec fn back_along(walk: Int) -> Int {
  if walk % 2 == 0 { walk + 1 } else { walk - 1 }
}

spec fn is_between(walk: Int, left: Int, right: Int, layout: Layout) -> Bool {
  is_on_left(left, walk, layout) and is_on_left(right, back_along(walk), layout)
}

// Returns the piece, other than a scrap, that's now on a walk's right.
spec fn across(walk: Int, takers: [Size?], layout: Layout) -> Size? {
  some(some(neighbor)) = layout.on_left.get(back_along(walk)) else return none
  if neighbor < takers.size { takers[neighbor] } else { none }
}

// Adds up the walks of a border that have this piece on their right.
spec fn shared_length(border: [Int], piece: Size, takers: [Size?], layout: Layout) -> F64 {
  walk = border.last() else return 0.0
  earlier = shared_length(border[..border.size - 1], piece, takers, layout)
  segment = layout.segments.get(walk / 2) else return earlier
  if across(walk, takers, layout) == piece { earlier + segment.length() } else { earlier }
}
