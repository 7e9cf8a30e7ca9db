# Notes

## Open questions about the spec
None.

## Rules that must always hold
1. Each ray is paired exactly once, shortest meeting first, or its polygon is reported as unsuitable for that angle and has no lines.
2. Lines from neighboring polygons meet at the very same point on their shared edge.
3. No line leaves its polygon.
4. Every region that the lines enclose is returned as one face, and no two faces overlap.
5. Every enclosed face appears in exactly one group of matching shapes.
6. A piece that's cut to a group's shape fits every face in that group.
7. Joining, drawing and fitting never panic and always end, whatever the input.
8. Mirroring a polygon mirrors its lines, up to its own symmetry, and never changes whether it suits the angle. Nor does turning it, which turns its lines, up to its own symmetry. Moving it just moves them, and listing it another way changes nothing. The one exception is a polygon that's symmetric to within the tolerance but not exactly, with a tie or a near miss right at the tolerance.
9. The faces in a frame fill it, to within the tolerance. None overlap, none stick out, and nothing is left bare. Rules 5 and 6 hold for them too.
10. A frame never moves a line or pairs rays differently. Inside it, the lines are those of the unframed pattern.
11. A least area only changes a frame's pieces and groups, and one of 0 changes nothing. A piece that isn't a scrap, and takes none, is just as it was.
12. Pieces that are exact copies share a group, wherever they lie and however they're turned. With `can_flip`, so do mirror images. README.md gives the limit, where rounding alone decides.
13. No scrap is left sharing outline with a piece that isn't one.

## Other rules that a user would notice
- "Shortest meeting" means shortest first. We take the shortest meeting of two free rays, again and again. If that strands a ray, the polygon is unsuitable, even where a longer pairing would use every ray.
- An edge that's only partly shared, as in a brick wall, is split wherever another polygon's corner lies on it, and each part sends its own rays.
- A sharp tip is never blunted. If a neighbor's corner is within the tolerance of both its edges, the tiling is refused, and the message mentions the tolerance.
- Rays only meet inside their polygon, and farther than the tolerance from its outline. A ray that grazes a corner stops there.
- Two rays that point at each other make one straight line, with no bend. Two that bend by less than about 18 degrees meet halfway along their line, if they're within the tolerance of each other there.
- The shortest meeting ties with all that are within the tolerance of it, and then so does the shortest of the rest. A tie goes to the rays whose edges are fewest steps apart. Between the same two edges the shorter meeting wins.
- The remaining ties are settled in just two ways, one in each direction around the polygon from a corner that its shape decides. The polygon is drawn if either way suits it. If both do, its shape alone decides which is drawn, whatever `can_flip` is.
- An error that's smaller than the tolerance never settles a tie, so a polygon that's symmetric to within the tolerance is walked from the leftmost of its matching corners, as README.md says. That's the cause of rule 8's exception. An example is (0.9998, -0.0008), (0.9934, 0.9987), (-0.001, 1.9937), (-1.0051, 0.0031), (-0.9993, -0.9941), (0.0048, -2.0013), with a tolerance of 0.02, at 54.7366 degrees.
- If neither way suits a polygon, the reason is `crowded_lines` if either paired every ray, and otherwise `unpaired_ray`.
- A polygon is also unsuitable if two of its lines would run together, since the face between them couldn't be cut. That happens within a hair of 90 degrees, for example. So is one whose lines crowd each other so that the tolerance can't tell them apart.
- Lines may cross inside a polygon, and the crossings are corners of faces. A face's corner may be up to the tolerance away from its lines.
- Without a frame, a region that's open to the outside isn't a face. One that the lines enclose is, even if it covers a gap in the tiling or an unsuitable polygon.
- A face has no corner where a line only touches its side from outside, or where a bend is straight to within the tolerance. But where several slight bends in a row aren't straight together, it keeps the sharpest, and all that are about half as sharp or more. So it keeps every corner of a fine circle, and both corners of a tip that's only just cut off.
- A region that's about as thin as the tolerance may vanish, and lines that miss each other by less than that may close one off.
- A shape only matches its mirror image if the caller passes `can_flip`.
- Shapes match by their corners, and not by their outlines. Two faces match if they have as many corners, and the best fit of one on the other leaves each corner within the tolerance. Their holes must match too, in the same places. A face that fits two groups goes to the earlier one.
- A tiling keeps its polygons in the order given, but makes each run counterclockwise. A line's ray numbers refer to those corners.
- A coordinate can be at most 1e100, and at most 1e12 tolerances from the origin. The tolerance is at least 1e-100. Beyond those, floats would give wrong answers.
- A frame uses the tiling's tolerance. It's refused if its outline or an opening would be refused as a polygon of a tiling, if an opening isn't wholly inside the outline or is inside another, or if any two of them cross or come within the tolerance.
- A line that leaves the frame and comes back gives several parts, and one that only touches its edge stays in one. A stretch that runs along the edge is left out.
- Before scraps are joined, every region inside a frame is a face. Its source is the face of the unframed pattern that it lies in. One that was open to the outside has no source, and isn't whole.
- A bend or crossing within the tolerance of the frame's edge counts as on it, and so does a corner of the frame that's as near to a line. It's the frame that gives way, and never the line. Larger slivers are kept.
- A frame's groups count just the faces in it, by shape alone, whatever their sources.
- With a frame, drawing only fails for the unsuitable polygons that reach into it by more than the tolerance, and the failure lists just those. A result lists them all.
- A built-in tiling that covers a frame keeps its place around the origin, and goes far enough that every piece has a source, if the angle suits all of its polygons.
- Where a frame or a gap in it is thinner than two tolerances, and both sides pass the same bend or crossing, it may close up there.
- A run of a frame's corners that fits within the tolerance is one corner, halfway between its ends. A longer run of close corners is a curve, and is kept. If such a curve crosses or touches itself, its outline or opening is thinned as a tiling's polygon would be, from the first corner listed. Merging corners, giving way to a line, and dropping a face's flat corner can each move the frame's edge by up to the tolerance.
- A rectangle with a negative width or height is the same frame as with a positive one.
- A scrap is a piece that isn't whole, and whose `area()` is less than the least area. No tolerance applies, so rounding decides for a piece that's right at the least area. A least area that's negative or isn't finite is refused.
- A scrap goes to the neighbor, other than a scrap, with which it shares the most outline. All their shared stretches add up, around holes too. Any stretch counts, however short, and so does one where a gap in the frame has closed up. A point doesn't.
- Joining goes in rounds. A scrap goes in the first round that it has such a neighbor, and measures against the pieces as they stood when that round began. One that never has any stays as it is. A tie may go either way.
- What's a scrap is judged once, before any joining. So a small whole piece that takes a scrap stays, even if the two together are under the least area.
- A piece that takes scraps is one face, with the usual rules for corners and holes. It keeps its source and its turn in the list, isn't whole, and is grouped by its new shape.
