import markup
import widgets/toasts
import ../rules/family { Keeper }
import ../rules/pedigree { Pedigree }
import ../rules/search { Plan }
import ./canvas { png_of }
import ./drawings { Finish, Traced, creature_svg, sheet_svg, tree_svg }

pub type Subject = creature(Keeper) | sheet | tree

pub table FileKind | label: Str                    | finish: Finish | ending: Str {
  solid_svg        | "Solid shapes (SVG)"          | :solid         | ".svg"
  line_svg         | "Outlines only (SVG)"         | :line          | "-outline.svg"
  png              | "Picture to paint over (PNG)" | :solid         | ".png"
}

pub action download(plan: Plan, subject: Subject, kind: FileKind) {
  queue if running

  name = "inkbrood-{name_of(subject)}{kind.ending}"
  svg = await draw(plan, subject, kind.finish)
  if kind != :png {
    return Files.download(Files.from_bytes(name, "image/svg+xml", svg.xml()))
  }

  bytes = await png_of(svg) catch _ {
    return toasts.show("This browser couldn't make the PNG. Try an SVG.", kind: :error)
  }

  Files.download(Files.from_bytes(name, "image/png", bytes))
}

fn name_of(subject: Subject) -> Text {
  match subject {
    :creature(keeper) => keeper.title().lower_ascii().replace(" ", "-")
    :sheet => "sheet"
    :tree => "family"
  }
}

fn draw(plan: Plan, subject: Subject, finish: Finish) -> Html {
  match subject {
    :creature(keeper) => creature_svg(Traced.of(keeper), finish)
    :sheet => sheet_svg(await trace_all(plan.family.favorites()), finish, plan.seed)
    :tree =>
      tree_svg(await trace_all(plan.family.keepers), Pedigree.of(plan.family), finish, plan.seed)
  }
}

// Tracing fifty takes a moment, so the page gets a turn between them.
fn trace_all(keepers: List<Keeper>) -> List<Traced> {
  var traced = List<Traced>()
  for keeper in keepers {
    await sleep(1ms)
    traced.push(Traced.of(keeper))
  }

  traced
}
