// Finds the things near a place without looking at all of them, by a tree of bounding boxes. Unlike
// a grid, it stays fast when a tiling mixes very large polygons with very small ones.

import ./geometry { Point }

const leaf_size = 8

pub data Bounds { low: Point, high: Point }

// The bounds of no points overlap nothing.
pub fn Bounds.of(points: [Point]) -> Bounds {
  var low = Point { x: F64.infinity(), y: F64.infinity() }, high = -low
  for point in points {
    low = low.min(point)
    high = high.max(point)
  }

  Bounds { low, high }
}

pub fn Bounds.grown(self, margin: F64) -> Bounds {
  step = Point { x: margin, y: margin }
  Bounds { low: @low - step, high: @high + step }
}

fn Bounds.overlaps(self, other: Bounds) -> Bool {
  @low.x <= other.high.x
    and other.low.x <= @high.x
    and @low.y <= other.high.y
    and other.low.y <= @high.y
}

type Item { bounds: Bounds, position: Size }

// A branch covers items[start..end]. If it has children, they're side by side in the list.
type Branch { bounds: Bounds, start: Size, end: Size, first_child: Size? = none }

pub type Index { items: List<Item>, branches: List<Branch> }

pub fn Index.new(bounds: [Bounds]) -> Index {
  var items = List.filled_by(bounds.size, position => Item { bounds: bounds[position], position })
  var branches: List<Branch> = [branch_over(items, 0, items.size)], next = 0
  while next < branches.size {
    Branch { bounds: whole, start, end, .. } = branches[next]
    if end - start > leaf_size {
      is_wide = whole.high.x - whole.low.x > whole.high.y - whole.low.y
      items[start..end].sort_by(item => {
        doubled_center = item.bounds.low + item.bounds.high
        if is_wide { doubled_center.x } else { doubled_center.y }
      })

      middle = (start + end) / 2
      branches[next].first_child = branches.size
      branches.push(branch_over(items, start, middle))
      branches.push(branch_over(items, middle, end))
    }

    next += 1
  }

  Index { items, branches }
}

fn branch_over(items: [Item], start: Size, end: Size) -> Branch {
  var bounds = Bounds.of([])
  for item in items[start..end] {
    bounds = Bounds {
      low: bounds.low.min(item.bounds.low),
      high: bounds.high.max(item.bounds.high),
    }
  }

  Branch { bounds, start, end }
}

// Returns the positions, in ascending order, of the bounds that overlap or touch the area.
pub fn Index.overlapping(self, area: Bounds) -> List<Size> {
  var found = List<Size>(), waiting: List<Size> = [0]
  while waiting.pop() is some(next) {
    branch = @branches[next]
    if not branch.bounds.overlaps(area) { continue }
    if branch.first_child is some(child) {
      waiting.push(child)
      waiting.push(child + 1)
    } else {
      for item in @items[branch.start..branch.end] {
        if item.bounds.overlaps(area) { found.push(item.position) }
      }
    }
  }

  found.sort()
  found
}
