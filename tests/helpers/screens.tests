// Tilings and frames whose answers are known.

import stars { BuiltIn, Fitted, Frame, Point, Tiling, fit }
import ./outlines { outline_of, rectangle }

pub const square = rectangle(0.0, 0.0, 4.0, 4.0)
pub const diamond = outline_of([(2.0, 0.0), (4.0, 2.0), (2.0, 4.0), (0.0, 2.0)])

pub const slotted = outline_of([
  (0.0, 0.0),
  (4.0, 0.0),
  (4.0, 4.0),
  (3.5, 4.0),
  (3.5, 0.5),
  (2.5, 0.5),
  (2.5, 4.0),
  (0.0, 4.0),
])

// The square's lines enclose the diamond.
pub fn diamond_in(
  take outline: List<Point>,
  take openings: List<List<Point>> = [],
  least_area: F64 = 0.0,
) -> Fitted {
  fit(Tiling([square]), Frame { outline, openings }, 45.0, least_area: least_area)
}

// A square frame over the built-in squares, moved to the right by the shift.
pub fn on_squares(side: F64, shift: F64 = 0.0, least_area: F64 = 0.0) -> Fitted {
  half = side / 2.0
  frame = Frame { outline: rectangle(shift - half, -half, shift + half, half) }
  fit(BuiltIn.squares.covering(frame), frame, 67.5, least_area: least_area)
}

// The screen of README.md's example.
pub fn screen(can_flip: Bool = false, least_area: F64 = 0.0) -> Fitted {
  frame = Frame.rectangle(600.0, 900.0)
  fit(
    BuiltIn.octagons_squares.covering(frame, edge_length: 40.0),
    frame,
    67.5,
    can_flip,
    least_area,
  )
}

// At 60 degrees, the square is suitable and the rectangle isn't.
pub const small_square = rectangle(0.0, 0.0, 2.0, 2.0)
pub const long_rectangle = rectangle(2.0, 0.0, 6.0, 2.0)
