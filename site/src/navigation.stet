// Where the artist is looking. None of this is saved.
import ./session

pub table Screen | label: Str {
  breed          | "Breed"
  sheet          | "Sheet"
  family         | "Family"
  cast           | "Cast"
}

pub var screen = Screen.breed

// The id of the keeper whose details are open.
pub var inspected: Int? = none

pub fn inspect(id: Int?) { @inspected = id }

pub fn go_to(next: Screen) {
  @screen = next
  @inspected = none
}

// Another tab can undo a keeper while it's open here, and the next one to be kept reuses its id.
task close_if_gone {
  run while (@inspected else -1) >= session.plan.family.keepers.size

  @inspected = none
}
