// The animal that the player is following. A frog has the id that he had as a tadpole, and a female
// is known by her place in the order of arrival.
type Animal = male(id: Int) | female(number: Int)

var followed: Animal? = none
pub live id: Int? = if @followed is some(:male(own)) { own } else { none }
pub live female: Int? = if @followed is some(:female(number)) { number } else { none }

pub fn select(animal: Int) { @followed = :male(animal) }

pub fn select_female(number: Int) { @followed = :female(number) }

pub fn clear() { @followed = none }
