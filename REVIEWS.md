# Reviews

## 2027-01-07, at 80936af
I called the library from a program of my own, and checked its answers with separate geometry.
- 4,000 screens over the built-in tilings, with rectangles, circles, arches and openings, before and after joining scraps. I checked the area, cover, sources, parts, seams and groups.
- The same for 16,000 frames that run along the lines or within a few tolerances of them, over Penrose, brick, irregular, gapped and rounded tilings.
- 3,000 tilings and frames that were moved, turned, mirrored, scaled and relisted, and each built-in tiling at every quarter degree.
- Extreme sizes, places and angles, a frame with 100,000 corners, one with 10,000 openings, a strip of 150,000 pieces, and odd options for the demo. Nothing panicked, and the slowest took five seconds.

### Bug: exact copies of a piece are counted apart, where the frame is a fine curve
Both inputs use `octagons_squares.covering(frame, edge_length: 40.0)`, `fit` at 67.5 degrees, the default tolerance and no least area. A circle with n corners has corner i at 360 i / n degrees from its center, not rounded.

**Screw holes.** The frame is the 600 by 900 rectangle, with four round openings of radius 2, at (45, 20), (-20, 45), (-45, -20) and (20, -45). Each lies within a petal.
- The right answer has those four petals in one group. A quarter turn around the origin takes each petal and its opening onto the next, corner for corner.
- With 100 corners to a circle, they're in two groups of 2. With 360, they're in four groups of 1, each with six corners and an area of 1235.9928. With 64 the answer is right.

**A round screen.** The frame is a circle of radius 165 around the origin, with 1,000 corners, and `can_flip` is true.
- The right answer has its 89 pieces in 11 groups, as it does with 360 corners. The frame and the pattern are both their own mirror images.
- It has 15 groups. Four groups of 8 are each listed as two of 4, with areas of about 11.79, 451.18, 654.13 and 1216.42.

SPEC.md has matching shapes counted together. README.md only warns of copies being counted apart if their corners were rounded, and these weren't. The pieces still fill the frame, but the cutting list has more shapes than there are.

### For the owner to decide
NOTES.md gives each of these as a rule, so I haven't counted them as bugs.
1. **Should a scrap with only scraps beside it stay on the list?** This is the open question in NOTES.md, and it comes up on ordinary screens. Make README.md's screen 650 wide in place of 600, with the same least area of 25, and the list still says to cut 4 pieces of 2.12 square mm. Nothing in the result marks them. It happened for 5 of 1,080 rectangles from 300 to 1,000 mm, over the built-in tilings at their classic angles, with edges of 40.
2. **Should rounding decide for a piece that has just the least area?** Copies of one piece can then go different ways. Cover a 180 by 180 rectangle with `squares`, with edges of 30, at 45 degrees, and pass a least area of 225. Of the 20 triangles with that area, 18 stay and 2 are joined, which adds two shapes that are each cut once. Likewise, move case 1's square and frame by (0.1, 0.1), and a least area of 2 gives two pieces in place of five.
3. **Should copies of a scrap settle a tie the same way?** The ticket allows either neighbor, but a symmetric screen comes out lopsided. On case 6's 4.1 by 4.1 frame, the 12 matching pieces along the sides take no scrap, one or two, and end up in four groups, of 4, 4, 3 and 1.
