// Adds the artist's own pictures to the cast.
import widgets/toasts
import ../rules/likeness { Stamp }
import ../session
import ../shape/outline { Outline }
import ./canvas { picture_of }

const working_side = 512
const ticks_per_pixel = 10

// An outline with more corners than this is of a busy scene, and not of one character.
const most_corners = 5000

table Refusal | words: Str {
  unreadable  | "isn't a PNG, JPEG, WebP or GIF picture."
  no_shape    | "has no clear shape. Use one character on a plain or transparent background."
  duplicate   | "is in the cast already."
}

pub action add_picture(file: File) {
  queue if running

  file_name = Files.name(file)
  (stamp, edge) = await read_shape(file) catch refusal {
    return toasts.show("{file_name} {refusal.words}", kind: :error)
  }

  session.change_cast(it => it.add(file_name.cut_last('.').0, stamp, :traced(edge)))
}

fn read_shape(file: File) -> (Stamp, Outline) {
  bytes = await Files.read_bytes(file) else fail Refusal.unreadable
  picture = await picture_of(bytes, working_side) catch _ { fail Refusal.unreadable }
  field = picture.silhouette()
  stamp = Stamp.of_field(field) else fail Refusal.no_shape
  edge = Outline.of_field(field, ticks_per_pixel)
  if not (0 < edge.loops.sum(points => points.size) <= most_corners) { fail Refusal.no_shape }
  if session.plan.cast.has(stamp) { fail Refusal.duplicate }
  (stamp, edge)
}
