# Notes

## Open questions about the spec
None.

## Rules that must always hold
1. Each ray is paired exactly once, shortest meeting first, or its polygon is reported as unsuitable for that angle and has no lines.
2. Lines from neighboring polygons meet at the very same point on their shared edge.
3. No line leaves its polygon.
4. Every region that the lines enclose is one face, and no two faces overlap.
5. Every face, and every piece in a frame, is in exactly one group, and that group's shape fits it.
6. Pieces that are exact copies share a group, wherever they lie and however they're turned. With `can_flip`, so do mirror images. README.md gives the limits.
7. Moving a polygon moves its lines, and listing it another way doesn't change them. Turning or mirroring it turns or mirrors them, up to its own symmetry, and never changes whether it suits the angle. README.md gives the one exception.
8. The pieces fill their frame, to within the tolerance. None overlap, none stick out, and nothing is left bare.
9. A frame never moves a line or pairs rays differently.
10. No scrap is left sharing outline with a piece that isn't one. A least area changes only the scraps, the pieces that take them and the groups, and one of 0 changes nothing.
11. Making a tiling, drawing and fitting never panic and always end, whatever the input.

## Other rules that a user would notice
SPEC.md and README.md give the rest.

### Tilings
- A tiling keeps its polygons in the order given, but makes each run counterclockwise. A line's ray numbers refer to those corners.
- An edge that's only partly shared, as in a brick wall, is split wherever another polygon's corner lies on it, and each part sends its own rays.
- A sharp tip is never blunted. If a neighbor's corner is within the tolerance of both its edges, the tiling is refused, and the message mentions the tolerance.
- A coordinate can be at most 1e100, and at most 1e12 tolerances from the origin. The tolerance is at least 1e-100.

### Lines
- Rays only meet inside their polygon, and farther than the tolerance from its outline. A ray that grazes a corner stops there.
- Two rays that point at each other make one straight line. Two that bend by less than about 18 degrees meet halfway along their line, if they're within the tolerance of each other there.
- The shortest meeting ties with all that are within the tolerance of it, and then so does the shortest of the rest. A tie goes to the rays whose edges are fewest steps apart, and between the same two edges, to the shorter meeting. The rest are settled in README.md's two ways, from a corner that the polygon's shape decides. If both ways suit it, its shape also decides which is drawn, whatever `can_flip` is.
- A polygon is unsuitable for `crowded_lines` if a way pairs every ray, but its lines run together or are too close for the tolerance to tell apart. If neither way pairs every ray, the reason is `unpaired_ray`, even where a longer pairing would use them all.
- A polygon's lines are listed shortest first, and those that tie go by the order of its corners. The order of the faces, pieces and groups follows from that, so it has to stay as src/listing.stet has it.

### Faces and groups
- Lines may cross inside a polygon, and the crossings are corners of faces. A face's corner may be up to the tolerance away from its lines.
- A region that the lines enclose is a face even if it covers a gap in the tiling or an unsuitable polygon. One that's about as thin as the tolerance may vanish, and lines that miss each other by less than that may close one off.
- A face has no corner where a line only touches its side from outside, or where a bend is straight to within the tolerance. Where several slight bends in a row aren't straight together, it keeps the sharpest, and all that are about half as sharp or more. So it keeps both corners of a tip that's only just cut off.
- Two faces match if they have as many corners, and the best fit of one on the other leaves each corner within the tolerance, holes included. A face that fits two groups goes to the earlier one.

### Frames
- The angle is checked first, then the least area, and then the frame.
- A rectangle with a negative width or height is the same frame as with a positive one.
- A built-in tiling that covers a frame keeps its place around the origin.
- A line that leaves the frame and comes back gives several parts, and one that only touches its edge stays in one.
- A run of a frame's corners that fits within the tolerance is one corner, halfway between its ends. A longer run of close corners is a curve, and is kept.
- A frame's corner that's within the tolerance of a line counts as on it, and larger slivers are kept. Where a frame or a gap in it is thinner than two tolerances, and both sides pass the same bend or crossing, it may close up there.
- Merging corners, giving way to a line and dropping a face's flat corner can each move the frame's edge by up to the tolerance.
- No tolerance applies to a scrap's `area()`, so rounding decides for a piece that's right at the least area. All the stretches that a scrap shares with a neighbor add up, however short, including those around holes and where a gap in the frame has closed up. The piece that takes it keeps its turn in the list, and follows the usual rules for corners and holes.
