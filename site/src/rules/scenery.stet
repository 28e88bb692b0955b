// The lily pads, which stay put, and the reeds and stones, which the player moves.
import ./point { Direction, Point }
import ./pond

pub const pad_count = 13
pub const stone_count = 3
pub const reed_count = 5

pub type PadNumber = Int where 0 <= it < pad_count
pub type StoneNumber = Int where 0 <= it < stone_count
pub type ReedNumber = Int where 0 <= it < reed_count

pub const pads: [Point; pad_count] = [
  Point { x: 130, y: 335 },
  Point { x: 215, y: 205 },
  Point { x: 250, y: 440 },
  Point { x: 335, y: 315 },
  Point { x: 385, y: 150 },
  Point { x: 410, y: 490 },
  Point { x: 490, y: 345 },
  Point { x: 520, y: 215 },
  Point { x: 600, y: 465 },
  Point { x: 655, y: 145 },
  Point { x: 670, y: 310 },
  Point { x: 745, y: 415 },
  Point { x: 825, y: 305 },
]

// A pad can be pressed within an ellipse that has these radii.
pub const pad_radius_x = 47
pub const pad_radius_y = 31

pub fn pad_at(place: Point) -> PadNumber? {
  pads.find_where(pad => {
    (across, down) = ((place.x - pad.x) * pad_radius_y, (place.y - pad.y) * pad_radius_x)
    across * across + down * down <= (pad_radius_x * pad_radius_y).pow(2)
  })
}

// A spot that a male can call from.
pub type Perch = pad(PadNumber) | stone(StoneNumber)

pub const perches: List<Perch> = List.filled_by(pad_count, number => Perch.pad(number))
  + List.filled_by(stone_count, number => Perch.stone(number))

pub data Scenery {
  stones: [Point; stone_count] = [
    Point { x: 300, y: 165 },
    Point { x: 505, y: 520 },
    Point { x: 775, y: 205 },
  ],
  reeds: [Point; reed_count] = [
    Point { x: 125, y: 250 },
    Point { x: 165, y: 425 },
    Point { x: 480, y: 110 },
    Point { x: 570, y: 105 },
    Point { x: 695, y: 510 },
  ],
}

pub fn Scenery.place_of(self, perch: Perch) -> Point {
  match perch {
    :pad(number) => pads[number]
    :stone(number) => @stones[number]
  }
}

// The room that a stone leaves round another perch, so that one frog can't hide behind another.
const elbow_room = 64

fn Scenery.has_room(self, number: StoneNumber, place: Point) -> Bool {
  others = perches.filter(perch => perch != :stone(number))
  others.all(perch => @place_of(perch).distance(place) >= elbow_room)
}

// Every move keeps this true, so only a damaged save can break it.
pub fn Scenery.are_stones_in_place(self) -> Bool {
  for number, place in @stones {
    if not pond.is_in_pond(place) or not @has_room(number, place) { return false }
  }

  true
}

// Moves a stone, unless that would crowd another perch.
pub fn Scenery.move_stone(edit self, number: StoneNumber, to: Point) {
  place = pond.afloat(to)
  if @has_room(number, place) { @stones[number] = place }
}

// Where an arrow key sends a stone. It jumps any perches in its way, as a dragged one does.
pub fn Scenery.next_stop(self, number: StoneNumber, way: Direction) -> Point {
  var place = @stones[number]
  for _ in 0..point.width / point.nudge_length {
    place = place.nudged(way)
    if @has_room(number, pond.afloat(place)) { return place }
  }

  @stones[number]
}

pub fn Scenery.move_reeds(edit self, number: ReedNumber, to: Point) {
  @reeds[number] = pond.afloat(to)
}

expect pad_at(pads[3].shifted(-47, 0)) == 3 and pad_at(pads[3].shifted(0, 31)) == 3
expect pad_at(pads[3].shifted(0, 32)) is none and pad_at(pads[3].shifted(40, 20)) is none

test "a stone goes to open water, but not onto a lily pad" {
  var scenery = Scenery {}
  scenery.move_stone(1, Point { x: 420, y: 260 })
  scenery.move_stone(1, pads[6])
  expect scenery.place_of(:stone(1)) == Point { x: 420, y: 260 }
}

test "the perches stay apart and in the water" (moves: List<(StoneNumber, Point)>) {
  var scenery = Scenery {}
  for (number, to) in moves { scenery.move_stone(number, to) }
  expect scenery.are_stones_in_place()

  places = perches.map(perch => scenery.place_of(perch))
  for i, place in places {
    expect pond.is_in_pond(place)
    expect places[..i].all(other => other.distance(place) >= 64)
  }
}

test "the arrow keys can take a stone to within a press of wherever a drag can" {
  set_time_limit(120s)
  (number, at_first) = (each(0..stone_count), Scenery {})

  // The search keeps just one place in each square of 6 by 6.
  var reached: List<Point> = [at_first.stones[number]], squares = Set<(Int, Int)>(), tried = 0
  while tried < reached.size {
    for way in Direction.all {
      var scenery = Scenery {}
      scenery.move_stone(number, reached[tried])
      scenery.move_stone(number, scenery.next_stop(number, way))
      place = scenery.stones[number]
      if squares.add((place.x / 6, place.y / 6)) { reached.push(place) }
    }

    tried += 1
  }

  for x in 0..point.width by 20 {
    for y in 0..point.height by 20 {
      var scenery = Scenery {}
      scenery.move_stone(number, Point { x, y })
      dropped = scenery.stones[number]
      expect reached.any(place => place.distance(dropped) <= point.nudge_length)
    }
  }
}
