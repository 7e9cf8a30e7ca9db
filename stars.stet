// Derives geometric star patterns from a tiling of polygons, by Hankin's method of polygons in
// contact.

pub module

import ./src/geometry

pub type Point = geometry.Point
