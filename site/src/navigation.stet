// Where the artist is looking. None of this is saved.
pub table Screen | label: Str {
  breed          | "Breed"
  cast           | "Cast"
}

pub var screen = Screen.breed

pub fn go_to(next: Screen) { @screen = next }
