# stars
This package designs geometric star patterns, such as those in Islamic architecture, and tells you what to cut for a screen, an inlay or a print.

A pattern is drawn over a hidden **tiling**, which is a set of polygons that lie side by side. You can pick a built-in one or give your own. Two rays go into each polygon from the midpoint of each edge, and the **contact angle** is the angle between those rays and the edge. The rays are paired, shortest meeting first, and each pair makes a line. If that doesn't work for a polygon, it's reported as *unsuitable* for that angle.

A **face** is a region that the lines enclose, such as a star or a petal. When you fit the pattern to a frame, each region inside the frame is a **piece**, which may be a whole face or part of one. Faces or pieces of the same shape are counted together in a *group*.

## Get a cutting list
In your project, run `stet add PATH/TO/THIS/FOLDER art/stars`. Then put this in src/main.stet, and run it with `stet run`.

```stet
import art/stars { BuiltIn, Frame }

fn main() {
  // The screen is 600 by 900 mm, and the hidden tiling's edges are 40 mm long.
  frame = Frame.rectangle(600.0, 900.0)
  tiling = BuiltIn.octagons_squares.covering(frame, edge_length: 40.0)

  // The contact angle is 67.5 degrees. A piece may be turned over, and a scrap of less than 25
  // square mm is left on the piece beside it.
  screen = stars.fit(tiling, frame, 67.5, can_flip: true, least_area: 25.0)
  for group in screen.groups {
    area = group.shape.area().to_fixed(1)
    Console.print("cut {group.count()} with {group.shape.outline.size} corners and area {area}")
  }
}
```

It prints a line for each shape. The corners to cut along are in `group.shape.outline`.

```text
cut 24 with 6 corners and area 1143.2
cut 14 with 3 corners and area 98.8
cut 12 with 5 corners and area 120.3
cut 4 with 5 corners and area 237.4
cut 60 with 8 corners and area 468.6
cut 204 with 6 corners and area 1248.5
cut 18 with 13 corners and area 2669.9
cut 16 with 5 corners and area 255.6
cut 45 with 16 corners and area 3862.7
```

To see a pattern, run the demo from this folder. It prints an SVG picture and logs its cutting list. Each piece has the color of the face that it's cut from, or is gray if there's none.

    stet build demo/main.stet -o tmp/demo
    tmp/demo --tiling dodecagons-hexagons-squares --angle 70 > tmp/stars.svg

## Make your own design
**Choose a tiling.** The built-in ones are `triangles`, `squares`, `hexagons`, `octagons_squares`, `hexagons_triangles`, `hexagons_squares_triangles`, `dodecagons_triangles`, `dodecagons_hexagons_squares` and `decagons_bowties`. Each has a `classic_angle` to start from. `covering(frame, edge_length)` returns enough of one for a frame, and `tiling(width, height, edge_length)` returns the polygons whose centers are in a rectangle around the origin.

`Tiling(polygons, tolerance)` makes your own, from a list of corners for each polygon. The polygons may be concave, run in either direction and leave gaps. It fails if they overlap, or if one crosses itself or comes within the tolerance of touching itself. The *tolerance* decides which points are the same and which shapes match. By default it's a ten-thousandth of the smallest polygon's longest edge.

**Draw it.** `draw(tiling, degrees, can_flip)` takes an angle that's more than 0 and less than 90. It returns the `lines`, each with two or three `points()`, the `faces`, each with an `outline`, any `holes` and an `area()`, and the `groups`, each with a `shape`, a `count()` and the positions of its `faces`. Mirror images only match if you pass `can_flip: true`. It fails with any unsuitable polygons, while `draw_partial` leaves those blank and lists them in `unsuitable`.

This program draws on two squares of its own.

```stet
import art/stars { Point, Tiling }

fn main() {
  left = [(0.0, 0.0), (2.0, 0.0), (2.0, 2.0), (0.0, 2.0)].map(((x, y)) => Point { x, y })
  right = left.map(corner => corner + Point { x: 2.0, y: 0.0 })
  pair = stars.draw(Tiling([left, right]), 60.0)
  Console.print("{pair.lines.size} lines enclose {pair.faces.size} stars")
}
```

```text
8 lines enclose 2 stars
```

**Or fit it to a frame.** A `Frame { outline, openings }` is a polygon less any openings, which may all be concave and run in either direction. `Frame.rectangle` makes one around the origin. `covering`, `fit` and `fit_partial` refuse a frame with a `FrameError` if any part would be refused as a polygon, if an opening is outside the outline or inside another, or if two parts cross or come within the tiling's tolerance.

`fit(tiling, frame, degrees, can_flip, least_area)` only fails with the unsuitable polygons that reach into the frame by more than the tolerance, and `fit_partial` leaves those blank too. They return four things:
- `pieces` fill the frame. Each has a `face`, `is_whole` and a `source`, which is the position of the unframed face that it lies in. A region that was open to the outside has no source, and isn't whole.
- `groups` count those pieces, by shape alone.
- `parts` are the stretches of lines inside the frame, each with its `points` and the position of its `line`. A stretch along the frame's edge is left out.
- `unframed` is the whole pattern, and lists all the unsuitable polygons.

**Leave scraps on their neighbors.** A *scrap* is a piece that isn't whole, and whose area before any joining is less than `least_area`. That's 0 by default, and has to be finite and not negative. Each scrap goes to the neighbor that isn't a scrap and shares the most outline with it, and touching at a point doesn't count. One with only scraps beside it waits for the next round, and chooses among the pieces as they stood when that round began. The piece that takes it becomes one face with no seam, which keeps its source, isn't whole and is grouped by its new shape.

## What's proved
The proofs take distances and areas as floats work them out, by helpers that are only tested.

- **Tilings.** A tiling has as many polygons as you gave, each with at least three corners, and a finite, positive tolerance. No corner moves by more than that, and polygons that were given the same corner still share it. Corners within the tolerance of each other are the very same point.
- **Rays.** Each of a polygon's rays is in exactly one line, or else the polygon is reported and has no lines. Every two rays from different edges are tried, and a meeting is only passed over if one of its rays went to another that's no longer, to within the tolerance. A polygon is only reported for an unpaired ray if some way of pairing like that leaves one over. `draw` fails just when the angle is out of range or a polygon is reported.
- **Neighbors.** Each line starts and ends at the midpoints of its rays' edges. Where two polygons run along one edge in opposite directions, their lines meet there at the very same point.
- **Faces.** The lines are cut into segments that follow them without a break and go nowhere else. They keep within the tolerance of their line, whose bend may have moved as far. Both sides of every segment are walked exactly once, in loops that turn as far left as they can. Each counterclockwise loop becomes one face, and nothing else does. A face only drops corners that are within the tolerance of its sides. That the segments end just where their line does is checked on every call, and a polygon that fails the check is reported.
- **Groups.** Each face or piece is in exactly one group. A group's shape is its first face, and can be slid and turned onto each of the others, holes included, with every corner within the tolerance. It's only turned over if you pass `can_flip`.
- **Frames.** `unframed` is exactly what `draw_partial` returns, and each part's points are on the line that it names. Any source is one of the unframed faces, and a whole piece is that very face. `fit_partial` fails just when the angle or the least area is out of range, or the frame is refused. `fit` succeeds whenever both `fit_partial` and `draw` do.
- **Scraps.** A least area never changes `unframed` or `parts`, and one of 0 leaves the pieces as they were cut. A piece that isn't a scrap, and takes none, is still there just as it was. Among the scraps and neighbors that were found, only a scrap is given away, and never to another scrap. It goes in the first round that it can, to the neighbor that shares the most outline with it. None is left beside a piece that isn't a scrap, or beside anything that such a piece was given.
- **Panics and loops.** `Tiling`, `draw`, `draw_partial`, `fit` and `fit_partial` always end and never panic, unless memory runs out. A built-in tiling's `tiling` and `covering` share the package's only two calls of `panic`, which are there for a bug in that tiling. `stet add` warns of those and of six loops, but `stet prove` shows that the loops end.

## What's only tested
- **Tilings.** Tests check that edges are split at a neighbor's corner, that corners run counterclockwise, that just the bad tilings are refused, and that the built-in ones are right and cover their frames.
- **Lines.** Tests check whether and where two rays meet, how ties are settled and when lines are too crowded, so a slip there could report a polygon without cause. They check that lines leave at the contact angle and stay inside their polygon, and that a polygon's copies and mirror images get matching lines.
- **Faces and groups.** Tests check that the loops are the enclosed regions, with the right holes and their corners in order, and that faces don't overlap. They check that exact copies keep the same corners, and that one shape isn't split between groups.
- **Frames.** Tests check that the pieces fill the frame, have the right sources and are called whole when they are, and that the parts are just what's inside it. They check which frames are refused, and which unsuitable polygons reach into one.
- **Scraps.** Tests check that all the scraps and their neighbors are found. They also check the joining itself: a scrap comes off the list, and the piece that takes it stays on, with its source and no seam.

Most of these run on random tilings and frames, against plain geometry in tests/helpers that shares no code with the package. `stet test --scripts` runs them, and also checks the speed. After a change, run slow/new_project.sh from this folder too. It proves and runs the two examples above in a new project.

## Limits
**Ties between meetings.** A polygon gets the same lines however it's listed, and a copy that's only moved gets them moved. A turned or mirrored copy suits the same angles, but only gets them turned or mirrored up to the polygon's own symmetry.
- Where a polygon's lines have less symmetry than it has, as a pinwheel's may, ties are settled from the leftmost of its matching corners, or the lowest of those that are leftmost to within the tolerance. If it's its own mirror image, counterclockwise is tried first. So a quarter turn of a pinwheel doesn't turn its lines.
- Ties are settled in just two ways, one in each direction around the polygon. If neither suits the angle, the polygon is unsuitable, even where a third way would have worked.
- An error that's smaller than the tolerance never settles a tie, so a polygon that's symmetric to within the tolerance is taken to be symmetric. This makes the one exception. If it isn't quite symmetric, and a tie or a near miss is right at the tolerance, then turning or mirroring it can change its lines, or whether it suits the angle. That's mostly within a hair of 90 degrees.

**Counting copies together.** Shapes match by their corners, so a face keeps all the corners of an even curve, even if fewer would do. Exact copies share a group, except as follows.
- Rounding alone decides a miss of exactly the tolerance, as when a frame is 0.5 from a bend and the tolerance is 0.5. The copies may then come back as two shapes, and a slightly different tolerance brings them together. Rounding also decides any other exact tie in how a piece is cut.
- Rounding decides for a curve whose corners are closer than a thousandth of the tolerance, or that's around 1e11 tolerances from the origin or more.
- A frame's curve that crosses or touches itself within the tolerance is thinned from its first corner, so list its copies from matching corners.

**Rounded corners.** If your corners were rounded, pass a tolerance of about ten times the rounding error. Copies can still be counted apart within a few degrees of 90, where a bend is about a tolerance from straight, where lines miss each other by about that much, along a fine curve, or at the tip of a very sharp notch. A larger tolerance or more exact corners will usually bring them together.

**Frames and scraps.**
- A bend or crossing within the tolerance of the frame's edge counts as on it. The edge gives way there, and the lines never move.
- `covering` only gives every piece a source if the angle suits all of that tiling's polygons, even those outside the frame.
- A scrap that never gets a neighbor other than scraps stays on the list as it is, since the frame would be bare without it.
- If a scrap shares as much with two neighbors, to within the tolerance, it may go to either. So its copies may go different ways.
- Joining doesn't change the `parts`, so a line can be scored across a joined piece.

**Speed.** A tiling of 100,000 four-sided polygons takes about three seconds, or about fifteen if its shapes all differ by just a few tolerances. Fitting draws the whole pattern, and then takes about as long again, as with 1.6 seconds for a round frame of 1,000 corners over 90,000 squares, where `draw` takes 0.9. Joining scraps adds little, even for a chain of 100,000. These things take longer:
- The work within a polygon grows with the square of its corners. One with 1,000 takes about half a second.
- Long, thin polygons that lie side by side at a slant are each compared with all the others. 10,000 take about ten seconds.
- Finding a face's holes takes their number times its corners. 20,000 islands in one narrow channel take about half a minute.
- Each place where the frame crosses a line adds time, so 500 spikes that reach almost to the center take six seconds.
- Every corner of a frame's curves counts, however coarse the tolerance. 3,600 holes with 360 each take eight seconds.
- `covering` has no limit on its size. It fills the whole rectangle around the frame, so its time and memory grow with that, even for a thin frame at a slant.
