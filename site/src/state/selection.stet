// The animal that the player is following. A frog has the id that he had as a tadpole.
pub var id: Int? = none

pub fn select(animal: Int) { @id = animal }

pub fn clear() { @id = none }
