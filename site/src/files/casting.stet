// Adds the artist's own pictures to the cast.
import widgets/toasts
import ../rules/likeness { Stamp }
import ../rules/misreading { Misreading, misreading_of }
import ../rules/scan { Scan }
import ../session
import ../shape/field { Field }
import ../shape/ink { filled_in, ink_of }
import ../shape/outline { Outline }
import ./canvas { picture_of }

// A character is traced at this size, whatever space was around it.
const working_side = 512
const ticks_per_pixel = 10

// Scaling can break a thin line, so a picture is filled in at its own size. Some browsers have no
// canvas that's larger than this.
const largest_side = 4096

// An outline with more corners than this is of a busy scene, and not of one character.
const most_corners = 5000

table Refusal | words: Str {
  unreadable  | "isn't a PNG, JPEG, WebP or GIF picture."
  no_shape    | "has no clear shape. Use one character on a plain or transparent background."
  duplicate   | "is in the cast already."
}

pub action add_picture(file: File) {
  queue if running

  file_name = Files.name(file)
  name: Text = file_name.cut_last('.').0
  scan = await read_shape(file, name) catch refusal {
    return toasts.show("{file_name} {refusal.words}", kind: :error)
  }

  // Reading can take seconds, and a tab sees what others have saved meanwhile only once it has
  // paused.
  await sleep(100ms)
  session.change(:add_picture(name, scan))

  // The card goes at the end of the cast, where its warning could be missed.
  if session.plan.cast.members.last() is some(added) {
    Window.scroll_into_view("member-{added.id}")
  }
}

fn read_shape(file: File, name: Str) -> Scan {
  bytes = await Files.read_bytes(file) else fail Refusal.unreadable
  picture = await picture_of(bytes, largest_side) catch _ { fail Refusal.unreadable }
  page = picture.contrast()
  character = page.cropped() else fail Refusal.no_shape
  full_size = ink_of(character)
  ink = full_size.scaled(working_side)
  closed = filled_in(character, full_size)
  (solid, encloses) = (closed else full_size, closed is not none)
  filled = Stamp.of_field(if encloses { solid } else { ink }) else fail Refusal.no_shape

  // A thin line can vanish at the working size.
  stamp = Stamp.of_field(ink) else filled
  var edge = Outline.of_field(ink, ticks_per_pixel)
  if encloses and is_clearer_filled(edge, solid) {
    edge = Outline.of_field(solid.shrunk(working_side), ticks_per_pixel)
  }

  if not (0 < edge.corner_count() <= most_corners) { fail Refusal.no_shape }
  misreading = misreading_of(solid, page.faint_count() - character.faint_count_near(solid))
  if session.plan.cast.has_picture(stamp, filled, :traced(edge))
      and not is_new_faint(name, misreading) {
    fail Refusal.duplicate
  }

  Scan { stamp, filled, edge, misreading }
}

// Two faint characters can be read as the same eye, and each needs its warning.
fn is_new_faint(name: Str, misreading: Misreading?) -> Bool {
  misreading == :faint
    and not session.plan.cast.members.any(
      member => member.name == name and member.misreading == :faint
    )
}

// The lines may have broken up, or be too many to keep. A scene has many too, but has no margin.
fn is_clearer_filled(lines: Outline, solid: Field) -> Bool {
  lines.enclosed_share() < solid.inked_share() / 2
    or (lines.corner_count() > most_corners and solid.has_margin())
}
