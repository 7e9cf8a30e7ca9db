// Derives geometric star patterns from a tiling of polygons, by Hankin's method of polygons in
// contact.

pub module

import ./src/built_in
import ./src/geometry
import ./src/tiling

pub type Point = geometry.Point
pub type Tiling = tiling.Tiling
pub type TilingError = tiling.TilingError
pub type BuiltIn = built_in.BuiltIn
pub type BadSize = built_in.BadSize
