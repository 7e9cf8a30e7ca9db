// Finds the parts of lines that are inside a frame, from the same cuts that made its faces.

import ./cutout { Stretch }
import ./geometry { Point, Segment, distance }
import ./lines { Line, legs_of }
import ./splitting { are_counts_of }

// A part of the line that has this position in the unframed pattern. It has two or three points,
// and runs the same way as its line.
pub data LinePart { line: Size, points: List<Point> }

pub spec fn LinePart.is_on(self, lines: [Line]) -> Bool {
  @line < lines.size and are_on(@points, lines[@line])
}

// Each point is an end of one of the line's legs, or a point of that leg.
spec fn are_on(points: [Point], line: Line) -> Bool {
  every point in points {
    is_on(point, Segment { start: line.start, end: line.bend else line.end })
      or is_on(point, Segment { start: line.bend else line.start, end: line.end })
  }
}

spec fn is_on(point: Point, leg: Segment) -> Bool {
  identical(point, leg.start)
    or identical(point, leg.end)
    or any other: Point { identical(point, leg.nearest(other)) }
}

// The lines were split into the segments, with these counts, and each of those was cut into
// stretches.
pub fn parts_of(
  lines: [Line],
  counts: [Size],
  segments: [Segment],
  stretches: [List<Stretch>],
) -> List<LinePart> {
  proved require are_counts_of(counts, lines, segments) and stretches.size == segments.size

  claim every part in result { part.is_on(lines) }

  var parts = List<LinePart>(), first = 0
  for position, line in lines {
    invariant 0 <= first and first + counts[position..].sum() == stretches.size
    invariant every part in parts { part.is_on(lines) }

    // The segments lead from the line's start to its end, but each may point either way.
    var course = List<Stretch>(), reached = line.start
    for at in first..first + counts[position] {
      if segments[at].start == reached {
        course.extend(stretches[at])
        reached = segments[at].end
      } else {
        for it in reverse stretches[at] {
          course.push(Stretch { ..it, start: it.end, end: it.start })
        }

        reached = segments[at].start
      }
    }

    for points in runs_inside(line, course) { parts.push(LinePart { line: position, points }) }
    first += counts[position]
  }

  parts
}

fn runs_inside(line: Line, course: [Stretch]) -> List<List<Point>> {
  claim every run in result { are_on(run, line) }

  // The segments may stray from the line by the tolerance, so each point is put back on its leg.
  legs = legs_of(line)
  (first_leg, last_leg) = (legs[0], legs[legs.size - 1])
  turn = course.find_min_by(stretch => distance(stretch.end, first_leg.end)) else return []

  var runs = List<List<Point>>(), run = List<Point>()
  for at, stretch in course {
    invariant are_on(run, line) and every done in runs { are_on(done, line) }

    if not stretch.is_inside { continue }
    leg = if at <= turn { first_leg } else { last_leg }
    if run.is_empty() {
      run.push(if at == 0 or at == turn + 1 { leg.start } else { leg.nearest(stretch.start) })
    }

    ends_leg = at == turn or at == course.size - 1
    ends_run = at == course.size - 1 or not course[at + 1].is_inside
    if ends_leg or ends_run {
      run.push(if ends_leg { leg.end } else { leg.nearest(stretch.end) })
    }

    if ends_run { runs.push(replace(edit run, [])) }
  }

  runs
}
