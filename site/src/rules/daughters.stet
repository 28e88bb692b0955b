// Where each year's females come from.
import ./voice { Key }

pub const female_count = 6

// What's known of a female before she arrives.
pub data Profile { name: Text, favorite: Key }

// A spring's females, in order of arrival. Their names are tested as a save is read.
pub type Six = [Profile; female_count] where have_own_names(it)

fn have_own_names(six: [Profile]) -> Bool {
  six.all(one => six.count(other => other.name == one.name) == 1)
}

pub const first_six: Six = [
  Profile { name: "Ivy", favorite: 6 },
  Profile { name: "Wren", favorite: 13 },
  Profile { name: "Hazel", favorite: 2 },
  Profile { name: "Fern", favorite: 11 },
  Profile { name: "Iris", favorite: 5 },
  Profile { name: "Poppy", favorite: 16 },
]
