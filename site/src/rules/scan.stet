// Reads the character in one of the artist's pictures.
import ../shape/field { Field }
import ../shape/ink { filled_in, ink_of }
import ../shape/outline { Outline }
import ../shape/picture { Picture }
import ./likeness { Stamp }
import ./misreading { Misreading, misreading_of }

// A character is traced at this size, whatever space was around it.
pub const working_side = 512
pub const ticks_per_pixel = 10

// An outline with more corners than this is of a busy scene, and not of one character.
const most_corners = 5000

// A picture can't say whether an area that its ink encloses is a white belly or a real gap, so it
// has two readings: `stamp` is its ink alone, and `filled` has every such area filled in. `edge`
// and `misreading` are only for its card.
pub data Scan { stamp: Stamp, filled: Stamp, edge: Outline, misreading: Misreading? = none }

// Returns none if the picture has no clear shape.
pub fn Scan.of(picture: Picture) -> Scan? {
  page = picture.contrast()
  character = try page.cropped()
  ink = ink_of(character)

  // Scaling can break a thin line, so the ink is filled in at its own size. This is none if it
  // encloses nothing.
  filled_ink = filled_in(character, ink)

  // Scaling blends the ink's depths, so a small character's edge comes out smooth.
  scaled_ink = ink.scaled(working_side)

  (stamp, filled) = try readings_of(scaled_ink, filled_ink)
  edge = try tracing_of(scaled_ink, filled_ink)
  whole_shape = filled_ink else ink
  missed = page.faint_count() - character.faint_count_near(whole_shape)
  Scan { stamp, filled, edge, misreading: misreading_of(whole_shape, missed) }
}

// The ink alone, and then filled in. A thin line can vanish when it's scaled, and then the second
// reading stands for both.
fn readings_of(scaled_ink: Field, filled_ink: Field?) -> (Stamp, Stamp)? {
  filled = try Stamp.of_field(filled_ink else scaled_ink)
  (Stamp.of_field(scaled_ink) else filled, filled)
}

// The shape for the picture's card, or none if that would be empty or too busy.
fn tracing_of(scaled_ink: Field, filled_ink: Field?) -> Outline? {
  var edge = Outline.of_field(scaled_ink, ticks_per_pixel)
  if filled_ink is some(field) and is_clearer_filled(edge, field) {
    // This is shrunk and not scaled, since filling leaves jumps in the depths, which blend badly.
    edge = Outline.of_field(field.shrunk(working_side), ticks_per_pixel)
  }

  if 0 < edge.corner_count() <= most_corners { edge } else { none }
}

// The lines may have broken up, or be too many to keep. A scene has many too, but has no margin.
fn is_clearer_filled(lines: Outline, filled_ink: Field) -> Bool {
  lines.enclosed_share() < filled_ink.inked_share() / 2
    or (lines.corner_count() > most_corners and filled_ink.has_margin())
}
