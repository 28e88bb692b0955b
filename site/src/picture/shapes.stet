// Small helpers that the drawings share.
import ../rules/point { Point }
import ../rules/voice { Note }

pub fn translate(place: Point) -> Text { "translate({place.x} {place.y})" }

// A closed path that rounds off these corners.
pub fn outline(corners: [Point]) -> Text {
  var path = "M {halfway(corners[corners.size - 1], corners[0])}"
  for i, corner in corners {
    path.add(" Q {corner.x} {corner.y} {halfway(corner, corners[(i + 1) % corners.size])}")
  }

  path + " Z"
}

fn halfway(a: Point, b: Point) -> Text { "{F64(a.x + b.x) / 2.0} {F64(a.y + b.y) / 2.0}" }

// A note has the same color wherever it's shown, from amber for the lowest to violet.
pub fn hue_of(note: Note) -> Int { 36 + note * 13 }
