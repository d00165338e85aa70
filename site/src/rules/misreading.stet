// A picture can't settle what was meant, so one that looks misread only gets a warning.
import json { Json }
import ../shape/field { Field }

pub table Misreading | warning: Str {
  broken_outline     | "This outline may have a break, so it may rule out almost nothing."
  rectangle          | "This was read as a rectangle. Remove any paper or frame around the character."
}

pub Misreading is Json

// Goes by how much a filled-in shape covers of the smallest upright rectangle around it.
pub fn misreading_of(filled: Field) -> Misreading? {
  claim if filled.ink_bounds() is some(frame) {
    (result == :broken_outline) == (8 * filled.inked_count() < frame.width() * frame.height())
      and (result == :rectangle)
        == (100 * filled.inked_count() >= 95 * (frame.width() * frame.height()))
  } else {
    result is none
  }

  frame = try filled.ink_bounds()
  (covered, whole) = (filled.inked_count(), frame.width() * frame.height())
  if 8 * covered < whole { return :broken_outline }
  if 100 * covered >= 95 * whole { return :rectangle }
  none
}
