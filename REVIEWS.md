# Reviews
The bugs in the two reviews below are fixed, and the owner has settled their questions. NOTES.md and README.md have the rules.

## 2027-01-07, at 80936af
I called the library from a program of my own, and checked its answers with separate geometry.
- 4,000 screens over the built-in tilings, with rectangles, circles, arches and openings, before and after joining scraps. I checked the area, cover, sources, parts, seams and groups.
- The same for 16,000 frames that run along the lines or within a few tolerances of them, over Penrose, brick, irregular, gapped and rounded tilings.
- 3,000 tilings and frames that were moved, turned, mirrored, scaled and relisted, and each built-in tiling at every quarter degree.
- Extreme sizes, places and angles, a frame with 100,000 corners, one with 10,000 openings, a strip of 150,000 pieces, and odd options for the demo. Nothing panicked, and the slowest took five seconds.

### Bug: exact copies of a piece are counted apart, where the frame is a fine curve
Both inputs use `octagons_squares.covering(frame, edge_length: 40.0)`, `fit` at 67.5 degrees, the default tolerance and no least area. A circle with n corners has corner i at 360 i / n degrees from its center, not rounded.

**Screw holes.** The frame is the 600 by 900 rectangle, with four round openings of radius 2, at (45, 20), (-20, 45), (-45, -20) and (20, -45). Each lies within a petal.
- The right answer has those four petals in one group. A quarter turn around the origin takes each petal and its opening onto the next, corner for corner.
- With 100 corners to a circle, they're in two groups of 2. With 360, they're in four groups of 1, each with six corners and an area of 1235.9928. With 64 the answer is right.

**A round screen.** The frame is a circle of radius 165 around the origin, with 1,000 corners, and `can_flip` is true.
- The right answer has its 89 pieces in 11 groups, as it does with 360 corners. The frame and the pattern are both their own mirror images.
- It has 15 groups. Four groups of 8 are each listed as two of 4, with areas of about 11.79, 451.18, 654.13 and 1216.42.

SPEC.md has matching shapes counted together. README.md only warns of copies being counted apart if their corners were rounded, and these weren't. The pieces still fill the frame, but the cutting list has more shapes than there are.

### For the owner to decide
NOTES.md gives each of these as a rule, so I haven't counted them as bugs.
1. **Should a scrap with only scraps beside it stay on the list?** This is the open question in NOTES.md, and it comes up on ordinary screens. Make README.md's screen 650 wide in place of 600, with the same least area of 25, and the list still says to cut 4 pieces of 2.12 square mm. Nothing in the result marks them. It happened for 5 of 1,080 rectangles from 300 to 1,000 mm, over the built-in tilings at their classic angles, with edges of 40.
2. **Should rounding decide for a piece that has just the least area?** Copies of one piece can then go different ways. Cover a 180 by 180 rectangle with `squares`, with edges of 30, at 45 degrees, and pass a least area of 225. Of the 20 triangles with that area, 18 stay and 2 are joined, which adds two shapes that are each cut once. Likewise, move case 1's square and frame by (0.1, 0.1), and a least area of 2 gives two pieces in place of five.
3. **Should copies of a scrap settle a tie the same way?** The ticket allows either neighbor, but a symmetric screen comes out lopsided. On case 6's 4.1 by 4.1 frame, the 12 matching pieces along the sides take no scrap, one or two, and end up in four groups, of 4, 4, 3 and 1.

## 2027-01-07, second review, at d623d23
I added the package to a new project, and looked where the review above didn't.
- 10,800 rectangular screens with fine and coarse tolerances, and 4,155 whose edge just misses a corner of the pattern. I checked that mirror images share a group.
- About 500 polygons at 60 or more angles, such as girih tiles, kites, stars and polyominoes, and several thousand random symmetric ones. Each was also listed from other corners.
- Each built-in tiling at every tenth of a degree, and in much finer steps near 0, 90 and the angles where its lines go straight.
- 3,000 tilings of concave polyominoes, with gaps, split edges and unsuitable polygons, in frames with an opening. I checked the number of faces, the cover, the sources and the whole pieces with separate geometry, before and after joining scraps. All were right.
- Polygons of nine shapes with about 1,000 corners, 60,000 unsuitable polygons, 450 slanted slots, 14,400 round openings and a huge least area. The slowest took six seconds.

There are three bugs, worst first.

### Bug: exact copies of a piece are counted apart on a plain rectangle
The review above found this symptom along fine curves, and README.md only warns of those. It needs no curve.

Take `Frame.rectangle(507.0, 300.0)` and `octagons_squares.covering(frame, edge_length: 70.0)`, and `fit` at 67.5 degrees.
- The right answer has its 47 pieces in 11 groups, or 9 with `can_flip`, as it does at a width of 507.01 or 508. A half turn around the origin takes the frame and the pattern onto themselves, and so does a mirror in either axis. So the four pieces with an area of about 1912 are two pairs, or one group of 4 with `can_flip`.
- It has 13 groups, or 11 with `can_flip`. Those four pieces are in four groups of 1, or in groups of 2, 1 and 1. One has four corners, and the others have five. With a least area of 25, they're still in three groups.

`hexagons` with edges of 70, at 75 degrees, in a 485 by 300 rectangle, does the same. Of its four mirrored pieces with an area of about 2175, one is listed apart, even with `can_flip`.

The pieces still fill the frame, but the cutting list has more shapes than there are. It's rare at the default tolerance: none of 3,600 random rectangles in whole millimeters, and 23 of the 4,155 that I aimed at it. It's more common with a tolerance that a workshop might pass. With edges of 40 and exact corners, it happened for 2 of 3,600 at a tolerance of 0.05, and 39 of 3,600 at 0.5.

### Bug: listing a symmetric polygon from another corner changes the cutting list
The first polygon is a pinwheel that a quarter turn takes exactly onto itself: (0, 1), (1, 1), (2, 1), (2, 0), (3, 0), (3, 1), (3, 2), (4, 2), (4, 3), (3, 3), (2, 3), (2, 4), (1, 4), (1, 3), (1, 2), (0, 2). The second is the same list, moved by (2, 2). `draw` them at 30 degrees. Then do it again, with just the first one's list starting from (3, 0).
- The right answer is the same pattern both times. README.md says that "a polygon's shape alone decides its lines, however it's moved, turned or listed", and its one exception is for a polygon that isn't quite symmetric.
- The first gives 9 faces in 3 groups. The second gives 10 faces in 4 groups, with an extra one that has five corners and an area of 0.240.

The pinwheel's lines have less symmetry than it has, and its first corner decides which way they face. Nothing in the result says so. That happened from 19.5 to 31.5 degrees, and for some three-armed concave hexagons too. It didn't for the girih tiles, regular stars or other common tiles that I tried. Where a tie has no symmetric answer, the promise can't be kept, and the owner may prefer to narrow it.

### Bug: `covering` can leave pieces without a source, and the demo then panics
Run `tmp/demo --tiling hexagons-triangles --angle 89.995 --size 1`. In the library, that's `fit` of `Frame.rectangle(1.0, 1.0)` over `hexagons_triangles.covering(frame)`.
- README.md says that `covering` returns enough "that every piece in the frame has a source". The demo should draw the picture, or refuse the angle with a message, as it does with `--size 2`.
- `fit` succeeds, but 6 of its 7 pieces have no source. The demo stops with `Panic at demo/main.stet:37 "the tiling covers the frame"`, and exits with 101.

I only saw this within 0.01 degrees of 90, with a frame inside one polygon, so few users will meet it. `hexagons_squares_triangles` at 89.995 and `dodecagons_hexagons_squares` at 89.9975 also leave pieces without a source.

### For the owner to decide
NOTES.md gives this as a rule, so I haven't counted it as a bug.
1. **Should a polygon be refused when a longer pairing would use every ray?** Taking the shortest meeting first rules out ordinary tiles at ordinary angles. A 2 by 1 rectangle is unsuitable from 45.5 to 63 degrees, which includes 54 and 60. Half a regular hexagon is unsuitable at every half degree from 30 up. A separate search paired all their rays inside the polygon at each of those angles, except the half hexagon's 30, 60 and 89.5. The user is told that "a ray has no partner to meet".
