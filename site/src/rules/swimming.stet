// Where a female swims to, and her way there round the bank.
import ./daughters { female_count }
import ./point { Point, Swimmer }
import ./pond { stroke }

// She comes into the picture here.
pub const downstream = Point { x: 960, y: 545 }

pub proof fn she_arrives_in_the_water() { claim pond.is_clear_of_bank(downstream) }

// While she hears nobody, each has her own place to wait, in the water round the outlet.
pub const waiting_spots: [Point; female_count] = [
  Point { x: 863, y: 455 },
  Point { x: 850, y: 479 },
  Point { x: 823, y: 469 },
  Point { x: 807, y: 459 },
  Point { x: 817, y: 434 },
  Point { x: 843, y: 428 },
]

// Each female stops on a different side of a male, so that they don't hide one another. If the bank
// leaves no room on hers, she goes to the far side, behind any others.
pub fn spot_beside(male: Point, number: Int) -> Point {
  degrees = [15.0, 165.0, 62.0, 118.0, -32.0, 212.0]
  side = degrees[number % degrees.size].to_radians()
  near = male.along(side, 60.0)
  if pond.is_afloat(near) { near } else { pond.afloat(male.along(side, -105.0)) }
}

data Stroke { to: Point, facing: Point }

// A stroke goes straight for the goal, unless the bank is in the way. Then it turns aside as little
// as it can, and so she follows the stream round to its mouth.
fn stroke_toward(goal: Point, from: Point) -> Stroke {
  claim pond.is_clear_of_bank(result.to)

  // She faces her goal while the way is straight, since a rounded stroke would make her wobble.
  straight = from.toward(goal, stroke)
  if pond.is_clear_of_bank(straight) { return Stroke { to: straight, facing: goal } }

  for degrees in 10..=180 by 10 {
    for turn in [degrees, -degrees] {
      aside = from.along(from.angle_to(goal) + F64(turn).to_radians(), F64(stroke))
      if pond.is_clear_of_bank(aside) { return Stroke { to: aside, facing: aside } }
    }
  }

  panic("no water is too narrow to turn round in")
}

pub fn take_stroke(edit swimmer: Swimmer, goal: Point) {
  next = stroke_toward(goal, swimmer.place)
  swimmer.face(next.facing)
  swimmer.place = next.to
}
