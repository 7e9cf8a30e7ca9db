// A program that uses the package. It prints a pattern as an SVG picture, with a color for each
// shape, and logs how many of each to cut.

import cli
import markup
import stars { BuiltIn, Face, Pattern, Point }

// Draws a star pattern as SVG.
data Options {
  tiling: BuiltIn = :decagons_bowties,
  angle: F64?,       // the contact angle in degrees, if not the tiling's classic one
  size: F64 = 16.0,  // the picture's width and height, in edge lengths
}

Options is cli.Cli { tiling as "--tiling" }

const colors: List<Text> = ["#1d4e89", "#e0a93b", "#2a9d9b", "#b5483a", "#152a42", "#7fae6b"]

fn path_through(points: [Point]) -> Text {
  // SVG's y axis points down.
  "M" + points.map(point => "{point.x.to_fixed(4)} {(-point.y).to_fixed(4)}").join("L")
}

fn path_around(face: Face) -> Text {
  ([face.outline] + face.holes).map(outline => path_through(outline) + "Z").join("")
}

fn picture(pattern: Pattern, size: F64) -> Html {
  var fills = List<Html>()
  for at, group in pattern.groups {
    path = group.faces.map(face => path_around(pattern.faces[face])).join("")
    fills.push("<path fill='{colors[at % colors.size]}' d='{path}'/>")
  }

  strokes = pattern.lines.map(line => path_through(line.points())).join("")
  """
    <svg xmlns="http://www.w3.org/2000/svg" width="800" height="800" viewBox="{-size / 2.0} {-size / 2.0} {size} {size}">
    {fills}
    <path fill="none" stroke="#f6efe0" stroke-width="0.06" stroke-linecap="round" d="{strokes}"/>
    </svg>
    """
}

fn main() -> u8 {
  options = cli.read<Options>("stars") catch e { return cli.report(e) }

  // The patch runs past the picture, to hide its ragged border.
  tiling = options.tiling.tiling(options.size + 5.0, options.size + 5.0)
  pattern = stars.draw(tiling, options.angle else options.tiling.classic_angle)
  for group in pattern.groups {
    shape = group.shape
    Log.line(
      "cut {group.count()} with {shape.outline.size} corners and area {shape.area().round_to(3)}"
    )
  }

  Console.print(picture(pattern, options.size).text())
  0
}
