// One tadpole's growth. Warmth decides how soon he becomes a frog, and food how big he is by then.
import ./frog { Day, Frog, Traits }
import ./point { Point, Swimmer }
import ./pond { Depth }
import ./voice { Millimeters, Note }

pub const full_maturity = 10_000

// A bite feeds him for this many beats, and he looks for another shortly before it runs out.
const beats_per_bite = 40
const hungry_below = 14

type Maturity = Int where 0 <= it <= full_maturity

// In thousandths of a millimeter, beyond the size of the smallest frog.
const most_growth = 70_000
type Growth = Int where 0 <= it <= most_growth

// An egg with no father has drifted in from upstream.
pub data Egg { name: Text, traits: Traits, father: Text? = none }

// He stays near `home`, which is wherever the player last put him. Once he's `emerged_on` a day,
// this same record stands for the frog, so there's nowhere for a second frog to come from.
pub data Tadpole {
  id: Int,
  egg: Egg,
  swimmer: Swimmer,
  home: Point,
  growth: Growth = 0,
  maturity: Maturity = 0,
  belly: Size = 0,
  emerged_on: Day? = none,
}

// The size of frog that he'd make today.
pub fn Tadpole.size(self) -> Millimeters { 20 + @growth / 1000 }

pub fn Tadpole.note(self) -> Note { voice.natural_note(@size()) }

pub fn Tadpole.is_frog(self) -> Bool { @emerged_on is not none }

pub fn Tadpole.is_hungry(self) -> Bool { @belly < hungry_below }

pub fn Tadpole.percent_mature(self) -> Int { @maturity * 100 / full_maturity }

pub fn Tadpole.frog(self) -> Frog? {
  claim if result is some(grown) { grown.size == @size() }

  Frog { id: @id, name: @egg.name, traits: @egg.traits, size: @size(), emerged_on: try @emerged_on }
}

fn maturing_rate(depth: Depth, is_fed: Bool) -> Int {
  80 - 56 * depth / 100 + (if is_fed { 8 } else { 0 })
}

fn growth_rate(depth: Depth, is_fed: Bool) -> Int {
  if is_fed { 90 + 3 * depth / 2 } else { 30 + depth / 2 }
}

pub proof fn what_the_water_and_food_do(shallower: Depth, deeper: Depth, is_fed: Bool) {
  require shallower <= deeper
  claim maturing_rate(shallower, is_fed) >= maturing_rate(deeper, is_fed) > 0
  claim growth_rate(deeper, is_fed) >= growth_rate(shallower, is_fed) > 0
  claim growth_rate(deeper, true) > growth_rate(deeper, false)
}

// A beat has added just those rates, up to the largest size and full maturity.
pub spec fn has_grown(before: Tadpole, after: Tadpole, depth: Depth, is_fed: Bool) -> Bool {
  after.growth == min(most_growth, before.growth + growth_rate(depth, is_fed))
    and after.maturity == min(full_maturity, before.maturity + maturing_rate(depth, is_fed))
    and after.is_frog() == (after.maturity == full_maturity)
}

// How long he'd take to become a frog if he stayed at home and had no more food.
pub fn Tadpole.beats_to_go(self) -> Int {
  claim result >= 0 and (result == 0) == (@maturity == full_maturity)

  (depth, left) = (pond.depth_at(@home), full_maturity - @maturity)
  (fed, unfed) = (maturing_rate(depth, true), maturing_rate(depth, false))
  if left <= @belly * fed { return left.ceil_div(fed) }
  @belly + (left - @belly * fed).ceil_div(unfed)
}

// How big he'd be by then.
pub fn Tadpole.size_to_be(self) -> Millimeters {
  (depth, beats) = (pond.depth_at(@home), @beats_to_go())
  fed_beats = min(@belly, beats)
  to_come = fed_beats * growth_rate(depth, true) + (beats - fed_beats) * growth_rate(depth, false)
  20 + min(most_growth, @growth + to_come) / 1000
}

// He's a beat nearer to the same size, and if he has become a frog, he has that size.
pub spec fn stays_on_course(before: Tadpole, after: Tadpole) -> Bool {
  after.beats_to_go() == before.beats_to_go() - 1
    and after.size_to_be() == before.size_to_be()
    and after.is_frog() == (after.beats_to_go() == 0)
    and (not after.is_frog() or after.size() == before.size_to_be())
}

// One beat of growth in water of this depth.
pub fn Tadpole.grow(edit self, depth: Depth, today: Day) {
  claim @id == old @id and @size() >= old @size()
  claim if old @is_frog() {
    self == old self
  } else {
    has_grown(old self, self, depth, old @belly > 0)
  }

  claim if not old @is_frog() and old @maturity < full_maturity and depth == pond.depth_at(@home) {
    stays_on_course(old self, self)
  }

  if @is_frog() { return }
  is_fed = @belly > 0
  @belly = max(0, @belly - 1)
  @growth = min(most_growth, @growth + growth_rate(depth, is_fed))
  @maturity = min(full_maturity, @maturity + maturing_rate(depth, is_fed))
  if @maturity == full_maturity { @emerged_on = today }
}

pub fn Tadpole.eat(edit self) { @belly += beats_per_bite }

test "left alone, he becomes a frog just when that was forecast, and of just that size" (
  home: Point,
  growth: Growth,
  maturity: Maturity,
  belly: u8,
) {
  egg = Egg { name: "Pip", traits: Traits {} }
  var young = Tadpole {
    id: 0,
    egg,
    swimmer: Swimmer { place: home },
    home,
    growth,
    maturity,
    belly,
  }

  forecast = young.size_to_be()
  for _ in 0..young.beats_to_go() {
    expect not young.is_frog()
    young.grow(pond.depth_at(home), 0)
  }

  expect young.maturity == full_maturity and young.size() == forecast
}
