// Cuts traced faces to a frame. The frame and the segments are traced together, and each region
// learns from a neighbor whether it's inside the frame and which face it lies in. Testing a point
// of each region instead would go wrong in slivers.

import ./faces { Face, Traced }
import ./geometry { Point, Segment }
import ./layout { Layout, along, opposite }
import ./overlay { Overlay, lay_over }

// A face in a frame. Its source is the position of the unframed pattern's face that it lies in, and
// is none for a region that was open to the outside. Taking scraps doesn't change it.
pub data Piece { face: Face, source: Size?, is_whole: Bool }

// A piece's source is one of these faces, and a whole piece is that very face.
pub spec fn Piece.is_from(self, sources: [Face]) -> Bool {
  source = @source else return not @is_whole
  source < sources.size and (not @is_whole or identical(@face, sources[source]))
}

// Part of a segment. One that runs along the frame's edge isn't inside it.
pub data Stretch { start: Point, end: Point, is_inside: Bool }

pub data Cutout {
  pieces: List<Piece>,
  // Each segment has a list of stretches, from its start to its end.
  stretches: List<List<Stretch>>,
  // The regions are the pieces, and the segments are those that they were traced from.
  layout: Layout,
}

// The sources are the regions of the unframed layout.
pub fn cut_out(unframed: Layout, sources: [Face], rings: [List<Point>], tolerance: F64) -> Cutout {
  proved require unframed.region_count == sources.size

  claim every piece in result.pieces { piece.is_from(sources) }
  claim result.stretches.size == unframed.segments.size
  claim result.layout.region_count == result.pieces.size

  overlay = lay_over(unframed.segments, rings, tolerance)
  walls = walls_of(overlay, unframed)
  Traced { faces: regions, layout: framed } = faces.trace(take overlay.links, tolerance)

  // The outside comes after the other regions.
  region_of: List<Size> = framed.on_left.map(region => region else regions.size)
  states = states_of(region_of, regions.size, walls, proof_only(sources.size))

  var is_cut = List.filled(sources.size, false)
  for walk in overlay.border {
    if walls[walk].beyond is :same_source and states[region_of[walk]]?.source is some(source) {
      is_cut[source] = true
    }
  }

  var pieces = List<Piece>(), piece_of = List<Size?>.filled(regions.size, none)
  for at, face in take regions {
    invariant every piece in pieces { piece.is_from(sources) }

    some(RegionState { is_inside: true, source }) = states[at] else continue
    piece_of[at] = pieces.size
    if source is some(whole) and not is_cut[whole] {
      pieces.push(Piece { face: sources[whole], source, is_whole: true })
    } else {
      pieces.push(Piece { face, source, is_whole: false })
    }
  }

  stretches = overlay.routes.map(route => route.map(walk => {
    Segment { start, end } = along(framed.segments, walk)
    is_inside = not walls[walk].is_border and states[region_of[walk]]?.is_inside == true
    Stretch { start, end, is_inside }
  }))

  Cutout { layout: framed.renumbered(piece_of, pieces.size), pieces, stretches }
}

// Whether a region is inside the frame, and which of the sources it lies in.
type RegionState { is_inside: Bool, source: Size? }

// What changes on stepping over a walk, from its left to its right.
type Wall { is_border: Bool = false, changes_side: Bool = false, beyond: Beyond = :same_source }

// The source is unknown if rounding has merged two segments there, near a very sharp tip.
type Beyond = same_source | source(Size?) | unknown

spec fn lead_to_sources(walls: [Wall], count: Int) -> Bool {
  every wall in walls {
    if wall.beyond is :source(some(source)) { source < count }
  }
}

spec fn RegionState.is_among(self, count: Int) -> Bool {
  if @source is some(source) { source < count }
}

// Returns a wall for each walk along the links.
fn walls_of(overlay: Overlay, unframed: Layout) -> List<Wall> {
  proved require overlay.is_in_range() and overlay.routes.size == unframed.segments.size

  claim result.size == 2 * overlay.links.size and lead_to_sources(result, unframed.region_count)

  var walls = List.filled(2 * overlay.links.size, Wall {})
  for at, route in overlay.routes {
    (left, right) = (unframed.on_left[2 * at], unframed.on_right(2 * at))
    for walk in route {
      is_new = walls[walk].beyond is :same_source
      walls[walk].beyond = if is_new { :source(right) } else { :unknown }
      walls[opposite(walk)].beyond = if is_new { :source(left) } else { :unknown }
    }
  }

  for walk in overlay.border {
    for side in [walk, opposite(walk)] {
      walls[side].is_border = true
      walls[side].changes_side = not walls[side].changes_side
    }
  }

  walls
}

// Spreads from the outside over the walls, and returns each region's state.
fn states_of(
  region_of: [Size],
  outside: Size,
  walls: [Wall],
  sources: ProofOnly<Size>,
) -> List<RegionState?> {
  proved require region_of.size % 2 == 0 and region_of.all(region => region <= outside)
  proved require walls.size == region_of.size and lead_to_sources(walls, sources)

  claim result.size == outside + 1
  claim every state in result {
    if state is some(it) { it.is_among(sources) }
  }

  var walks_around = List.filled(outside + 1, List<Size>())
  for walk, region in region_of {
    invariant every walks in walks_around { walks.all(it => it < walls.size) }

    walks_around[region].push(walk)
  }

  var states = List<RegionState?>.filled(outside + 1, none)
  var waiting: List<(Size, RegionState)> = [
    (outside, RegionState { is_inside: false, source: none }),
  ]
  states[outside] = waiting[0].1

  // Each region waits just once.
  for _ in 0..=outside {
    invariant every (at, it) in waiting { at <= outside and it.is_among(sources) }

    (region, state) = waiting.pop() else break
    for walk in walks_around[region] {
      neighbor = region_of[opposite(walk)]
      if states[neighbor] is not none { continue }
      source = match walls[walk].beyond {
        :same_source => state.source
        :source(other) => other
        :unknown => continue
      }

      next = RegionState { is_inside: state.is_inside != walls[walk].changes_side, source }
      states[neighbor] = next
      waiting.push((neighbor, next))
    }
  }

  states
}
