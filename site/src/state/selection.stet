// The one animal that the player has selected. Every tadpole is a male, and keeps his id as a frog.
// A female is known by her place in the order of arrival.
type Animal = male(id: Int) | female(number: Int)

var selected: Animal? = none
pub live male_id: Int? = if @selected is some(:male(id)) { id } else { none }
pub live female_number: Int? = if @selected is some(:female(number)) { number } else { none }

// He may be a frog or a tadpole.
pub fn select_male(id: Int) { @selected = :male(id) }

pub fn select_female(number: Int) { @selected = :female(number) }

pub fn clear() { @selected = none }
