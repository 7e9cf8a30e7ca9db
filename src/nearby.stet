// Finds the things near a place without looking at all of them, by a tree of bounding boxes. Unlike
// a grid, it stays fast when a tiling mixes very large polygons with very small ones.

import ./geometry { Point, Segment }

const leaf_size = 8

pub data Bounds { low: Point, high: Point }

// The bounds of no points overlap nothing.
pub fn Bounds.of(points: [Point]) -> Bounds {
  var low = Point { x: F64.infinity(), y: F64.infinity() }, high = -low
  for point in points {
    low = low.min(point)
    high = high.max(point)
  }

  Bounds { low, high }
}

pub fn Bounds.at(point: Point) -> Bounds { Bounds { low: point, high: point } }

pub fn Bounds.along(segment: Segment) -> Bounds { Bounds.of([segment.start, segment.end]) }

pub fn Bounds.grown(self, margin: F64) -> Bounds {
  step = Point { x: margin, y: margin }
  Bounds { low: @low - step, high: @high + step }
}

pub fn Bounds.overlaps(self, other: Bounds) -> Bool {
  @low.x <= other.high.x
    and other.low.x <= @high.x
    and @low.y <= other.high.y
    and other.low.y <= @high.y
}

// Whatever overlaps the inner bounds overlaps these too. Bounds with a NaN overlap nothing.
spec fn Bounds.covers(self, inner: Bounds) -> Bool {
  (@low.x <= inner.low.x or inner.low.x.is_nan())
    and (@low.y <= inner.low.y or inner.low.y.is_nan())
    and (@high.x >= inner.high.x or inner.high.x.is_nan())
    and (@high.y >= inner.high.y or inner.high.y.is_nan())
}

type Item { bounds: Bounds, position: Size }

// A branch covers items[start..end]. If it has children, they're side by side in the list.
type Branch { bounds: Bounds, start: Size, end: Size, first_child: Size? = none }

pub type Index {
  items: List<Item>,
  branches: List<Branch>,
  // The bounds that it was made from.
  pub readonly given: ProofOnly<List<Bounds>>,
}
  claim lists_each(@items, @given)
  claim is_tree(@branches, @items.size)
  claim covers_items(@branches, @items)

spec fn lists_each(items: [Item], given: [Bounds]) -> Bool {
  (every item in items {
    item.position < given.size and identical(item.bounds, given[item.position])
  }) and every position in 0..given.size { items.any(item => item.position == position) }
}

// The first branch has all the items, and a branch's children divide its items between them.
spec fn is_tree(branches: [Branch], count: Int) -> Bool {
  branches.size > 0
    and branches[0].start == 0
    and branches[0].end == count
    and every branch in branches {
      branch.start <= branch.end <= count
        and if branch.first_child is some(child) {
          child + 1 < branches.size
            and branch.start == branches[child].start < branches[child].end
            and branches[child].end
              == branches[child + 1].start
              < branches[child + 1].end
              == branch.end
        }
    }
}

spec fn covers_items(branches: [Branch], items: [Item]) -> Bool {
  every branch in branches {
    every at, item in items {
      if branch.start <= at < branch.end { branch.bounds.covers(item.bounds) }
    }
  }
}

// Sorting the items of a branch that's still to be divided leaves every branch with the same items.
spec fn can_sort_from(branches: [Branch], next: Int) -> Bool {
  every at, waiting in branches {
    every other_at, other in branches {
      if at >= next and other_at != at {
        other.end <= waiting.start
          or waiting.end <= other.start
          or (other_at < next and other.start <= waiting.start and waiting.end <= other.end)
      }
    }
  }
}

// A search of this branch visits no more branches than this.
spec fn Branch.weight(self) -> Int { max(2 * (@end - @start) - 1, 1) }

pub fn Index.new(bounds: [Bounds]) -> Index {
  claim identical(result.given, bounds)

  var items = List.filled_by(bounds.size, position => Item { bounds: bounds[position], position })
  var branches: List<Branch> = [branch_over(items, 0, items.size)], next = 0
  while next < branches.size {
    invariant lists_each(items, bounds)
    invariant is_tree(branches, items.size)
    invariant covers_items(branches, items)
    invariant can_sort_from(branches, next)
    decreases branches[next..].sum(branch => branch.weight())

    spec later = branches[next + 1..]
    Branch { bounds: whole, start, end, .. } = branches[next]
    if end - start > leaf_size {
      sort_along(edit items, start, end, whole)
      middle = (start + end) / 2
      branches[next].first_child = branches.size
      branches.push(branch_over(items, start, middle))
      branches.push(branch_over(items, middle, end))

      // This keeps the proof quick, since a program that needs the loop to end proves it again.
      prove identical(
        branches[next + 1..],
        later + [branches[branches.size - 2], branches[branches.size - 1]],
      )
    }

    next += 1
  }

  Index { items, branches, given: proof_only(copy bounds) }
}

// Sorts items[start..end] along the longer side of their bounds.
fn sort_along(edit items: [Item], start: Size, end: Size, whole: Bounds) {
  require start <= end <= items.size

  claim every at in 0..items.size {
    if not start <= at < end { identical(items[at], (old items)[at]) }
  }

  claim every at in start..end {
    any was in start..end { identical(items[at], (old items)[was]) }
  }

  claim every was in start..end {
    any at in start..end { identical(items[at], (old items)[was]) }
  }

  is_wide = whole.high.x - whole.low.x > whole.high.y - whole.low.y
  items[start..end].sort_by(item => {
    doubled_center = item.bounds.low + item.bounds.high
    if is_wide { doubled_center.x } else { doubled_center.y }
  })
}

fn branch_over(items: [Item], start: Size, end: Size) -> Branch {
  require start <= end <= items.size

  claim result.start == start and result.end == end and result.first_child is none
  claim every at in start..end { result.bounds.covers(items[at].bounds) }

  // Unlike `min` and `max`, these tests don't let one item's NaN hide all the others.
  var (low, high) = (
    Point { x: F64.infinity(), y: F64.infinity() },
    Point { x: -F64.infinity(), y: -F64.infinity() },
  )
  for at in start..end {
    invariant not (low.x.is_nan() or low.y.is_nan() or high.x.is_nan() or high.y.is_nan())

    inner = items[at].bounds
    if inner.low.x < low.x { low.x = inner.low.x }
    if inner.low.y < low.y { low.y = inner.low.y }
    if inner.high.x > high.x { high.x = inner.high.x }
    if inner.high.y > high.y { high.y = inner.high.y }
  }

  Branch { bounds: Bounds { low, high }, start, end }
}

// Returns the positions, in ascending order, of the bounds that overlap or touch the area.
pub fn Index.overlapping(self, area: Bounds) -> List<Size> {
  claim every position in result { position < @given.size and @given[position].overlaps(area) }
  claim every position, bounds in @given {
    if bounds.overlaps(area) { result.has(position) }
  }

  var found = List<Size>(), waiting: List<Size> = [0]
  while waiting.pop() is some(next) {
    invariant every at in waiting { at < @branches.size }
    invariant every position in found { position < @given.size and @given[position].overlaps(area) }
    invariant every at, item in @items {
      if item.bounds.overlaps(area) {
        found.has(item.position) or waiting.any(it => @branches[it].start <= at < @branches[it].end)
      }
    }

    decreases waiting.sum(at => @branches[at].weight())

    branch = @branches[next]
    if not branch.bounds.overlaps(area) { continue }
    if branch.first_child is some(child) {
      waiting.push(child)
      waiting.push(child + 1)
    } else {
      spec before = found
      for at in branch.start..branch.end {
        invariant every position in before { found.has(position) }
        invariant every done in branch.start..at {
          if @items[done].bounds.overlaps(area) { found.has(@items[done].position) }
        }

        if @items[at].bounds.overlaps(area) { found.push(@items[at].position) }
      }
    }
  }

  found.sort()
  found
}
