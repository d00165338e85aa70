// A picture can't settle what was meant, so one that looks misread only gets a warning.
import json { Json }
import ../shape/field { Field }

pub table Misreading | warning: Str {
  broken_outline     | "This outline may have a break, so it may rule out almost nothing."
  rectangle          | "This was read as a rectangle. Remove any paper or frame around the character."
  faint              | "This character may be too faint to read whole. It needs a contrasting background."
}

pub Misreading is Json

// `missed` is the number of faint pixels that were left out of a filled-in shape. If there are few,
// this goes by how much the shape covers of the smallest upright rectangle around it.
pub fn misreading_of(filled: Field, missed: Size) -> Misreading? {
  claim (result == :faint) == (2 * missed > filled.inked_count())
  claim result == :faint
    or if filled.ink_bounds() is some(frame) {
      (result == :broken_outline) == (8 * filled.inked_count() < frame.width() * frame.height())
        and (result == :rectangle)
          == (100 * filled.inked_count() >= 95 * (frame.width() * frame.height()))
    } else {
      result is none
    }

  covered = filled.inked_count()
  if 2 * missed > covered { return :faint }
  frame = try filled.ink_bounds()
  whole = frame.width() * frame.height()
  if 8 * covered < whole { return :broken_outline }
  if 100 * covered >= 95 * whole { return :rectangle }
  none
}
