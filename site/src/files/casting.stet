// Adds the artist's own pictures to the cast.
import widgets/toasts
import ../rules/scan { Scan }
import ../session
import ./canvas { picture_of }

// A larger picture is scaled down to this, since some browsers have no canvas that's larger.
const largest_side = 4096

table Refusal | words: Str {
  unreadable  | "isn't a PNG, JPEG, WebP or GIF picture."
  no_shape    | "has no clear shape. Use one character on a plain or transparent background."
  duplicate   | "is in the cast already."
}

pub action add_picture(file: File) {
  queue if running

  file_name = Files.name(file)
  name: Text = file_name.cut_last('.').0
  scan = await scan_file(file) catch refusal { return refuse(file_name, refusal) }
  if session.plan.cast.has_picture(name, scan) { return refuse(file_name, :duplicate) }

  // Reading can take seconds, and a tab sees what others have saved meanwhile only once it has
  // paused.
  await sleep(100ms)
  session.change(:add_picture(name, scan))

  // The card goes at the end of the cast, where its warning could be missed.
  if session.plan.cast.members.last() is some(added) {
    Window.scroll_into_view("member-{added.id}")
  }
}

fn scan_file(file: File) -> Scan {
  bytes = await Files.read_bytes(file) else fail Refusal.unreadable
  picture = await picture_of(bytes, largest_side) catch _ { fail Refusal.unreadable }
  Scan.of(picture) else fail Refusal.no_shape
}

fn refuse(file_name: Str, refusal: Refusal) {
  toasts.show("{file_name} {refusal.words}", kind: :error)
}
