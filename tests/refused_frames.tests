// Checks which frames a fit refuses, and what it says.

import stars { Frame, FrameError, PatternError, Tiling, fit, fit_partial }
import ./helpers/outlines { outline_of, rectangle }
import ./helpers/screens { diamond_in, square }

const bowtie = outline_of([(0.0, 0.0), (4.0, 4.0), (4.0, 0.0), (0.0, 4.0)])

test "a frame that isn't sound is refused, and so is a bad angle" {
  outline = rectangle(-1.0, -1.0, 5.0, 5.0)
  lock = rectangle(1.5, 1.5, 2.5, 2.5)
  expect diamond_in(outline, [rectangle(4.0, 1.5, 5.0, 2.5)]) fails :touching(:outline, :opening(0))
  expect diamond_in(outline, [rectangle(11.5, 1.5, 12.5, 2.5)]) fails :outside(0)
  expect diamond_in(outline, [lock, lock]) fails :touching(:opening(0), :opening(1))

  expect diamond_in(bowtie) fails FrameError.self_intersecting(:outline)
  expect diamond_in(Frame.rectangle(0.0, 1.0).outline) fails FrameError.too_few_corners(:outline)
  expect diamond_in(Frame.rectangle(F64.nan(), 1.0).outline) fails FrameError.out_of_range(:outline)
  expect fit(Tiling([square]), Frame { outline }, 90.0) fails :bad_angle
}

test "the angle is checked first, then the least area, and then the frame" {
  (tiling, frame) = (Tiling([square]), Frame { outline: bowtie })
  expect fit(tiling, frame, 90.0, least_area: -1.0) fails :bad_angle
  expect fit_partial(tiling, frame, 90.0, least_area: -1.0) fails :bad_angle
  expect fit(tiling, frame, 45.0, least_area: -1.0) fails :bad_least_area
  expect fit_partial(tiling, frame, 45.0, least_area: -1.0) fails :bad_least_area
  expect fit(tiling, frame, 45.0) fails FrameError.self_intersecting(:outline)
  expect fit_partial(tiling, frame, 45.0) fails FrameError.self_intersecting(:outline)
}

expect "{PatternError.bad_angle}"
  == "the contact angle must be more than 0 degrees and less than 90"

test "the message for nested openings names the inner one first" {
  (outline, lock) = (rectangle(-1.0, -1.0, 5.0, 5.0), rectangle(1.5, 1.5, 2.5, 2.5))
  var messages = List<Text>()
  _ = diamond_in(outline, [lock, square]) catch e { messages.push("{e}") }
  _ = diamond_in(outline, [square, lock]) catch e { messages.push("{e}") }
  expect messages
    == ["the frame's opening 0 is inside opening 1", "the frame's opening 1 is inside opening 0"]
}

test "a frame uses the tiling's tolerance" {
  thin = Frame.rectangle(4.0, 0.01)
  expect fit(Tiling([square]), thin, 45.0) succeeds
  expect fit(Tiling([square], 0.02), thin, 45.0) fails FrameError.too_few_corners(:outline)
}
