# stars
Derives geometric star patterns, such as those in Islamic architecture, from any tiling of polygons. Two rays leave each edge's midpoint at a contact angle, and are paired by shortest meeting. You get the lines, the stars and petals that they enclose, and how many of each shape to cut.

Add the package with `stet add PATH/TO/THIS/FOLDER art/stars`.

```stet
import art/stars { BuiltIn, Point, Tiling }

fn main() {
  // A screen of about 600 by 900 mm, over a hidden tiling whose edges are 40 mm long.
  screen = stars.draw(BuiltIn.octagons_squares.tiling(600.0, 900.0, edge_length: 40.0), 67.5)
  for group in screen.groups {
    Console.print("cut {group.count()} with {group.shape.outline.size} corners")
  }

  // Your own tiling is a list of polygons, and each of those is a list of corners.
  left = [(0.0, 0.0), (2.0, 0.0), (2.0, 2.0), (0.0, 2.0)].map(((x, y)) => Point { x, y })
  right = left.map(corner => corner + Point { x: 2.0, y: 0.0 })
  pair = stars.draw(Tiling([left, right]), 60.0)
  Console.print("{pair.lines.size} lines enclose {pair.faces.size} stars")
}
```

| Call | What it does |
|-|-|
| `Tiling(polygons, tolerance)` | Joins your polygons. They may be concave, run in either direction and leave gaps. It fails if they overlap or cross themselves. |
| `BuiltIn.NAME.tiling(width, height, edge_length)` | Returns the polygons whose centers are in a rectangle around the origin. `BuiltIn.NAME.classic_angle` is a good angle to start from. |
| `draw(tiling, degrees, can_flip)` | Returns the pattern, or fails with the polygons that are unsuitable for that angle. The angle is measured from the edge, and is more than 0 and less than 90. Mirror images only match if you pass `can_flip: true`. |
| `draw_partial(tiling, degrees, can_flip)` | Leaves the unsuitable polygons blank, and lists them in `pattern.unsuitable`. |

A pattern has `lines`, each with two or three `points()`; `faces`, each with an `outline`, any `holes` and an `area()`; and `groups`, each with a `shape`, a `count()` and the positions of its `faces`.

The built-in tilings are `triangles`, `squares`, `hexagons`, `octagons_squares`, `hexagons_triangles`, `hexagons_squares_triangles`, `dodecagons_triangles`, `dodecagons_hexagons_squares` and `decagons_bowties`.

The tolerance decides which points are the same and which shapes match. By default it's a ten-thousandth of the smallest polygon's longest edge. If your corners were rounded, pass about ten times the rounding error.

A tiling of 100,000 four-sided polygons takes about three seconds. The work within a polygon grows with the square of its corners, and one with 1,000 takes about a second.

## The demo
demo/main.stet draws a built-in tiling's pattern as SVG, with a color for each shape, and logs how many of each to cut.

    stet build demo/main.stet -o tmp/demo
    tmp/demo --tiling dodecagons-hexagons-squares --angle 70 > tmp/stars.svg

## What's proved
- Either each of a polygon's rays is in exactly one line, or the polygon is reported as unsuitable and has no lines. `draw` fails just when the angle is out of range or a polygon is reported.
- Each line starts and ends at the midpoints of its rays' edges. Where two of a tiling's polygons have an edge with the same corners, their lines meet there at the very same point, bit for bit (proved.stet).
- Each face that's returned is in exactly one group. A group's shape is its first face, and each of its other faces has passed the test for fitting that shape.

## What's only tested
Most of these are checked on random tilings, against plain geometry that shares no code with the package.
- Neighbors' corners and edges are joined, and overlaps are refused.
- Lines leave at the contact angle, and stay inside their polygon.
- The shortest meeting is taken first, and a polygon isn't reported without cause.
- Every enclosed region is traced as one face, and faces don't overlap.
- The test for fitting is right, and faces of one shape aren't split between groups.

Some indexes and sums are checked at run time, and would panic if the package had a bug.
