# Notes

## Open questions about the spec
- **Does "shortest meeting" mean shortest first, or shortest in total?** We take the shortest meeting of two free rays, again and again, as Kaplan's account of Hankin's method does. If that strands a ray, the polygon is unsuitable, even where some longer pairing would have used every ray.
- **Does a shape match its mirror image?** Not unless the caller says so, since a piece of inlay or print can't be turned over.
- **Where is the midpoint of an edge that a neighbor only partly shares,** as in a brick wall? We split an edge wherever another polygon's corner lies on it, and each part sends its own rays. Otherwise the neighbors' lines couldn't meet.

## Rules that must always hold
1. Each ray is paired exactly once, or its polygon is reported as unsuitable for that angle and has no lines.
2. Lines from neighboring polygons meet at the very same point on their shared edge.
3. No line leaves its polygon.
4. Every region that the lines enclose is returned as one face, and no two faces overlap.
5. Every enclosed face appears in exactly one group of matching shapes.
6. A piece that's cut to a group's shape fits every face in that group.
