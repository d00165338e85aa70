// Where the artist is looking. None of this is saved.
pub table Screen | label: Str {
  breed          | "Breed"
  sheet          | "Sheet"
  family         | "Family"
  cast           | "Cast"
}

pub var screen = Screen.breed

// The id of the keeper whose details are open.
pub var inspected: Int? = none

pub fn inspect(id: Int?) { @inspected = id }

pub fn go_to(next: Screen) {
  @screen = next
  @inspected = none
}
