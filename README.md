# stars
Derives geometric star patterns, such as those in Islamic architecture, from any tiling of polygons. Two rays leave each edge's midpoint at a contact angle, and are paired by shortest meeting. You get the lines, the stars and petals that they enclose, and how many of each shape to cut. Give a frame, and you get just the pieces that fill it.

Add the package with `stet add PATH/TO/THIS/FOLDER art/stars`.

```stet
import art/stars { BuiltIn, Frame, Point, Tiling }

fn main() {
  // A screen of 600 by 900 mm, over a hidden tiling whose edges are 40 mm long.
  frame = Frame.rectangle(600.0, 900.0)
  tiling = BuiltIn.octagons_squares.covering(frame, edge_length: 40.0)

  // A scrap of less than 25 square mm is left on the piece beside it.
  screen = stars.fit(tiling, frame, 67.5, can_flip: true, least_area: 25.0)
  for group in screen.groups {
    area = group.shape.area().to_fixed(1)
    Console.print("cut {group.count()} with {group.shape.outline.size} corners and area {area}")
  }

  // Your own tiling is a list of polygons, and each of those is a list of corners.
  left = [(0.0, 0.0), (2.0, 0.0), (2.0, 2.0), (0.0, 2.0)].map(((x, y)) => Point { x, y })
  right = left.map(corner => corner + Point { x: 2.0, y: 0.0 })
  pair = stars.draw(Tiling([left, right]), 60.0)
  Console.print("{pair.lines.size} lines enclose {pair.faces.size} stars")
}
```

| Call | What it does |
|-|-|
| `Tiling(polygons, tolerance)` | Joins your polygons. They may be concave, run in either direction and leave gaps. It fails if they overlap, or if one crosses itself or comes within the tolerance of touching itself. |
| `BuiltIn.NAME.tiling(width, height, edge_length)` | Returns the polygons whose centers are in a rectangle around the origin. `BuiltIn.NAME.classic_angle` is a good angle to start from. |
| `BuiltIn.NAME.covering(frame, edge_length)` | Returns enough of the same tiling that every piece in the frame has a source, so long as the angle suits all of that tiling's polygons. An unsuitable one can leave pieces without a source, even from outside the frame. It fills the rectangle around the frame, wherever that lies. There's no limit on its size, and the time and memory grow with that rectangle, even for a thin frame at a slant. |
| `draw(tiling, degrees, can_flip)` | Returns the pattern, or fails with the polygons that are unsuitable for that angle. The angle is measured from the edge, and is more than 0 and less than 90. Mirror images only match if you pass `can_flip: true`. |
| `draw_partial(tiling, degrees, can_flip)` | Leaves the unsuitable polygons blank, and lists them in `pattern.unsuitable`. |
| `Frame { outline, openings }` | A polygon, less any openings. They may be concave and run in either direction. `Frame.rectangle(width, height)` is a rectangle around the origin. |
| `fit(tiling, frame, degrees, can_flip, least_area)` | Returns what fills the frame, with any scraps joined to their neighbors. It only fails with the unsuitable polygons that reach into the frame by more than the tolerance. |
| `fit_partial(tiling, frame, degrees, can_flip, least_area)` | Leaves those blank too. |

A pattern has `lines`, each with two or three `points()`; `faces`, each with an `outline`, any `holes` and an `area()`; and `groups`, each with a `shape`, a `count()` and the positions of its `faces`.

A fitted pattern has:
- `unframed`, the whole pattern, which lists all the `unsuitable` polygons.
- `parts` of lines, each with its `points` and the position of its `line` in `unframed.lines`. A stretch along the frame's edge is left out.
- `pieces`, one for every region in the frame, less the scraps that were joined. Each has a `face`, a `source` and `is_whole`. The source is the position in `unframed.faces` of the face that it lies in, or none if the region was open to the outside.
- `groups` of those pieces, by shape alone.

A *scrap* is a piece that isn't whole, and whose area is less than `least_area`. That's 0 by default, and one that's negative or isn't finite fails with `bad_least_area`.
- Each scrap comes off the pieces and the groups, and goes to the neighbor that isn't a scrap and shares the most outline with it. Touching at a point doesn't count. If lengths tie, to within the tolerance, it may go to either neighbor, so copies of one scrap may go different ways.
- A scrap with only scraps beside it waits for the next round, and then chooses among the pieces as they stood when that round began. Rounds go on until no scrap can go. What's a scrap is judged once, before any joining.
- **A scrap that never gets such a neighbor stays on the list as it is,** since the frame would be bare without it. Scraps aren't joined just to each other.
- A piece that takes scraps is one face with no seam. It keeps its own source, or lack of one. It isn't whole, and it's grouped by its new shape.
- The `parts` and `unframed` don't change, so a line can be scored across a joined piece.

A frame uses the tiling's tolerance, so it's checked by `covering`, `fit` and `fit_partial`. They fail with a `FrameError` that says which part and why, if the outline or an opening would be refused as a polygon, if an opening is outside the outline or inside another, or if any two cross or come within the tolerance. A bend or crossing within the tolerance of the frame's edge counts as on it. The edge gives way there, and the lines never move.

A polygon gets the same lines from whichever corner it's listed, in either direction, and a copy that's only moved gets the same lines, moved. A turned or mirrored copy suits the same angles, and gets the lines turned or mirrored, but only up to the polygon's own symmetry. Three limits come from meetings that tie for shortest:
- Where a polygon's lines have less symmetry than it has, as a pinwheel's may, its shape can't say which way they face. So **ties are settled from the leftmost of its matching corners,** or the lowest of those that are leftmost to within the tolerance. If it's its own mirror image, counterclockwise is tried first. A pinwheel that's given a quarter turn lies just as it did, so its lines don't turn with it.
- Ties are settled in just two ways, one in each direction around the polygon. If neither suits the angle, the polygon is unsuitable, even where some third way would have worked.
- An error that's smaller than the tolerance never settles a tie, so a polygon that's symmetric to within the tolerance is taken to be symmetric. That makes the one exception to the mirror rule. If it isn't quite symmetric, and a tie or a near miss is right at the tolerance, then its lines, or whether it suits the angle, can depend on which way it's turned or mirrored. That's mostly within a hair of 90 degrees.

The built-in tilings are `triangles`, `squares`, `hexagons`, `octagons_squares`, `hexagons_triangles`, `hexagons_squares_triangles`, `dodecagons_triangles`, `dodecagons_hexagons_squares` and `decagons_bowties`.

The tolerance decides which points are the same and which shapes match. By default it's a ten-thousandth of the smallest polygon's longest edge. If your corners were rounded, pass about ten times the rounding error. Shapes match by their corners, so copies can then still be counted apart within a few degrees of 90, where a bend is about a tolerance from straight, where lines miss each other by about that much, along a fine curve, or where rounding moves the tip of a very sharp notch. A larger tolerance or more exact corners will usually bring them together.

Exact copies of a piece share a group, wherever they lie and however they're turned, and with `can_flip` so do mirror images. To that end a face keeps all the corners of an even curve, even if fewer would do. The limits are:
- **Rounding alone decides a miss of exactly the tolerance,** as when a frame is 0.5 from a bend and the tolerance is 0.5. One copy may then count as touching and another not, and they come back as two shapes. A slightly different tolerance brings them together. Rounding also decides any other exact tie in how a piece is cut.
- It decides for a curve whose corners are closer than a thousandth of the tolerance, or that's so far from the origin, around 1e11 tolerances, that rounding hides how it bends.
- A frame's curve that crosses or touches itself within the tolerance is thinned from its first corner, so list its copies from matching corners.

A tiling of 100,000 four-sided polygons takes about three seconds, or about fifteen if its shapes all differ by just a few tolerances. Three things grow faster than the tiling does:
- The work within a polygon grows with the square of its corners. One with 1,000 takes about half a second.
- Long, thin polygons that lie side by side at a slant are each compared with all the others. 10,000 take about ten seconds.
- Finding a face's holes takes their number times its corners. 20,000 islands in one narrow channel take about half a minute.

Fitting draws the whole pattern, and then takes about as long again. A round frame with 1,000 corners over 90,000 squares takes 1.6 seconds in all, where `draw` takes 0.9. Each place where the frame crosses a line adds to that, so 500 spikes that reach almost to the center take six seconds. Every corner of a frame's curves counts, however coarse the tolerance, and 3,600 holes with 360 each take eight seconds. Joining scraps adds little, even for a chain of 100,000 that goes one round at a time.

## The demo
demo/main.stet fits a built-in tiling's pattern to an SVG picture, colors each piece as its source, or plain gray if it has none, and logs how many of each shape to cut for what's shown.

    stet build demo/main.stet -o tmp/demo
    tmp/demo --tiling dodecagons-hexagons-squares --angle 70 > tmp/stars.svg

## What's proved
The proofs take distances and areas as floats work them out, by helpers that are only tested.

**Tilings.** A tiling has as many polygons as you gave, each with at least three corners, and a finite, positive tolerance. No corner that you gave moves by more than the tolerance, and polygons that were given the same corner still share it. Any two corners that are within the tolerance of each other are the very same point.
- Splitting an edge at a neighbor's corner, keeping the corners in counterclockwise order and refusing overlaps are only tested. So is accepting a valid tiling.

**Rays.** Either each of a polygon's rays is in exactly one line, or the polygon is reported as unsuitable and has no lines. `draw` fails just when the angle is out of range or a polygon is reported. Rays are paired shortest meeting first: every two from different edges are tried, and a meeting is only passed over if one of its rays went to another that's no longer, to within the tolerance. A polygon is only reported for an unpaired ray if some way of pairing like that leaves one over, though another way of settling its ties might not.
- Working out whether and where two rays meet is only tested, and so are settling ties and judging that lines are crowded. A slip there could still report a polygon without cause.
- It's only tested that copies of a polygon get the same lines, and that its mirror image gets them mirrored.

**Neighbors.** Each line starts and ends at the midpoints of its rays' edges. Where two of a tiling's polygons run along one edge in opposite directions, as neighbors do, their lines meet there at the very same point, bit for bit (proved.stet).

**Faces.** To find the faces, the lines are cut into segments. Those follow each line from end to end without a break, and go nowhere else. They keep within the tolerance of the line, once its bend has moved by no more than that. Both sides of every segment are then walked exactly once, in closed loops that always turn as far left as they can. Each counterclockwise loop becomes one face, and nothing else does. A face's outline only drops corners that are within the tolerance of its sides.
- That the segments end just where their line does is checked on every call. A polygon that failed the check would be reported as crowded.
- It's only tested that these loops are the enclosed regions. That takes lines being cut wherever they cross, and the angles and areas being right. Finding a face's holes, and keeping its corners in order, are only tested too.

**Groups.** Each face is in exactly one group. A group's shape is its first face, and can be slid and turned onto each of its other faces so that every corner is within the tolerance. They have as many holes, and each hole of either lands on one of the other's. A shape is only turned over if you pass `can_flip`.
- It's only tested that faces of one shape aren't split between groups, and that exact copies keep the same corners.

**Frames.** A fitted pattern's `unframed` is exactly what `draw_partial` returns. Each part has all its points on the line that it names. If a piece has a source, that's one of the unframed faces, and a whole piece is that very face. What's proved of groups holds for the pieces too. `fit_partial` fails just when the angle or the least area is out of range, or the frame is refused. `fit` succeeds whenever both `fit_partial` and `draw` do.
- It's only tested that the pieces fill the frame, that each has the right source and is called whole when it is, and that the parts are just what's inside the frame. So are deciding which frames to refuse, and finding which unsuitable polygons reach into one.

**Scraps.** A least area never changes the unframed pattern or the parts of lines, and one of 0 leaves the pieces as they were cut. A piece that isn't a scrap, and takes none, is still there just as it was. Among the scraps and neighbors that were found, only a scrap is given away, and never to another scrap. It goes in the first round that it has a neighbor that isn't a scrap, to the one that shared the most outline with it as that round began. When the rounds end, no scrap is left beside a piece that isn't one, or beside anything that such a piece was given.
- Finding all the scraps and their neighbors is only tested.
- So is the joining itself: that a scrap comes off the list, and that the piece which takes it stays on the list and keeps its source, as one face with no seam.

**Panics and loops.** `Tiling`, `draw`, `draw_partial`, `fit` and `fit_partial` always end and never panic, on any input, unless memory runs out. `BuiltIn.tiling` and `BuiltIn.covering` share the package's only two calls of `panic`, for a bug in a built-in tiling. `stet add` also warns of six loops, because it doesn't prove claims. `stet prove` leaves no guard or loop in the package unproved.

## What's only tested
Besides what's named above, it's only tested that lines leave at the contact angle and stay inside their polygon, that faces don't overlap, and that the built-in tilings are right and cover their frames.

Most of this is checked on random tilings, against plain geometry in tests/ that shares no code with the package. The pairing, the faces and the groups are checked at the default tolerance as well as a fine one, on samples that have ties, straight lines, near misses and holes. Random polygons, many of them symmetric, are also moved, turned, relisted and mirrored, and compared with a plain search that settles ties both ways. Random frames are put right on the lines, or within a few tolerances of them, and their pieces and parts are compared with the same plain geometry, before and after their scraps are joined, round by round. On random symmetric screens, each piece has to share a group with its images. test/scaling.sh times tilings that are hard to group against a plain grid, fitting against drawing, and joining scraps against leaving them. slow/new_project.sh proves and runs the example above in a new project. `stet test --scripts` leaves that one out, so run it from this folder after a change.
