// A program that uses the package. It fits a pattern to an SVG picture, colors each piece by the
// shape that it's cut from, and logs how many of each to cut.

import cli
import markup
import stars { BuiltIn, Face, Fitted, Frame, Point }

// Draws a star pattern as SVG.
data Options {
  tiling: BuiltIn = :decagons_bowties,
  angle: F64?,       // the contact angle in degrees, if not the tiling's classic one
  size: F64 = 16.0,  // the picture's width and height, in edge lengths
}

Options is cli.Cli { tiling as "--tiling" }

const colors: List<Text> = ["#1d4e89", "#e0a93b", "#2a9d9b", "#b5483a", "#152a42", "#7fae6b"]

// For a piece with no source, which can lie beside a polygon that the angle doesn't suit.
const plain_color = "#b8b2a7"

fn path_through(points: [Point]) -> Text {
  // SVG's y axis points down.
  "M" + points.map(point => "{point.x.to_fixed(4)} {(-point.y).to_fixed(4)}").join("L")
}

fn path_around(face: Face) -> Text {
  ([face.outline] + face.holes).map(outline => path_through(outline) + "Z").join("")
}

// Returns a path for each shape of the unframed pattern, around the pieces that are cut from it.
fn paths_by_source(fitted: Fitted) -> List<Text> {
  var group_of = List<Size>.filled(fitted.unframed.faces.size, 0)
  for at, group in fitted.unframed.groups {
    for face in group.faces { group_of[face] = at }
  }

  var paths = List<Text>.filled(fitted.unframed.groups.size, "")
  for piece in fitted.pieces {
    if piece.source is some(source) { paths[group_of[source]].add(path_around(piece.face)) }
  }

  paths.filter(path => not path.is_empty())
}

fn picture(fitted: Fitted, size: F64) -> Html {
  var fills = List<Html>()
  for at, path in paths_by_source(fitted) {
    fills.push("<path fill='{colors[at % colors.size]}' d='{path}'/>")
  }

  plain = fitted.pieces.filter(it => it.source is none).map(it => path_around(it.face)).join("")
  if not plain.is_empty() { fills.push("<path fill='{plain_color}' d='{plain}'/>") }

  strokes = fitted.parts.map(part => path_through(part.points)).join("")
  """
    <svg xmlns="http://www.w3.org/2000/svg" width="800" height="800" viewBox="{-size / 2.0} {-size / 2.0} {size} {size}">
    {fills}
    <path fill="none" stroke="#f6efe0" stroke-width="0.06" stroke-linecap="round" d="{strokes}"/>
    </svg>
    """
}

fn main() -> u8 {
  options = cli.read<Options>("stars") catch e { return cli.report(e) }

  frame = Frame.rectangle(options.size, options.size)
  degrees = options.angle else options.tiling.classic_angle
  fitted = stars.fit(options.tiling.covering(frame), frame, degrees)
  for group in fitted.groups {
    shape = group.shape
    Log.line(
      "cut {group.count()} with {shape.outline.size} corners and area {shape.area().round_to(3)}"
    )
  }

  Console.print(picture(fitted, options.size).text())
  0
}
