// The SVG files that the artist takes away. Each creature in them is a single path.
import markup
import ../anatomy/anatomy { figure_of }
import ../rules/family { Keeper }
import ../rules/pedigree { Pedigree, card_height, card_width }
import ../shape/figure { Point }
import ../shape/outline { Outline }

pub table Finish | fill: Str | stroke: Str {
  solid          | "#000"    | "none"
  line           | "none"    | "#000"
}

pub data Traced { keeper: Keeper, outline: Outline }

const sheet_columns = 10
const sheet_margin = 20

// A sheet or a tree opens at this many pixels to a unit, which is large enough to paint over.
const enlargement = 4

pub fn Traced.of(keeper: Keeper) -> Traced {
  Traced { keeper, outline: Outline.of_figure(figure_of(keeper.creature.genome)) }
}

// This has no background, so that it can be a layer in a painting.
pub fn creature_svg(traced: Traced, finish: Finish) -> Html {
  (width, height) = (traced.outline.width, traced.outline.height)
  """
    <svg xmlns="http://www.w3.org/2000/svg" width="{width / 3}" height="{height / 3}" viewBox="0 0 {width} {height}">
    {outline_path(traced, finish)}
    </svg>
    """
}

pub fn sheet_svg(favorites: [Traced], finish: Finish, seed: Str) -> Html {
  var cards = List<Html>()
  for i, traced in favorites {
    corner = Point {
      x: sheet_margin + i % sheet_columns * card_width,
      y: sheet_margin + i / sheet_columns * card_height,
    }

    cards.push(card(traced, finish, corner))
  }

  width = favorites.size.clamp(3, sheet_columns) * card_width
  height = favorites.size.ceil_div(sheet_columns) * card_height
  poster(width + 2 * sheet_margin, height + 2 * sheet_margin, seed, cards)
}

pub fn tree_svg(keepers: [Traced], chart: Pedigree, finish: Finish, seed: Str) -> Html {
  var links = List<Html>(), cards = List<Html>()
  for traced in keepers {
    for parent in traced.keeper.creature.parents {
      path = chart.link_path(parent, traced.keeper.id)
      dash = if chart.skips_generations(parent, traced.keeper.id) { "1 5" } else { "none" }
      links.push("<path d='{path}' fill='none' stroke='#888' stroke-dasharray='{dash}'/>")
    }

    center = chart.centers[traced.keeper.id]
    corner = Point { x: center.x - card_width / 2, y: center.y - card_height / 2 }
    cards.push(card(traced, finish, corner))
  }

  poster(chart.width, chart.height + sheet_margin, seed, links + cards)
}

fn poster(width: Int, height: Int, seed: Str, contents: List<Html>) -> Html {
  """
    <svg xmlns="http://www.w3.org/2000/svg" width="{width * enlargement}" height="{height * enlargement}"
      viewBox="0 0 {width} {height}" font-family="sans-serif" font-size="8" fill="#777">
    <rect width="{width}" height="{height}" fill="#fff"/>
    {contents}
    <text x="{sheet_margin}" y="{height - 8}" font-size="6">Inkbrood, seed: {seed}</text>
    </svg>
    """
}

// A creature is scaled to fit its card, and stands just above its title.
fn card(traced: Traced, finish: Finish, corner: Point) -> Html {
  (width, height) = (F64(traced.outline.width), F64(traced.outline.height))
  ground = F64(card_height - 20)
  scale = min(F64(card_width - 12) / width, (ground - 6) / height)
  (left, top) = ((F64(card_width) - width * scale) / 2, ground - height * scale)
  placement = "translate({left.to_fixed(2)} {top.to_fixed(2)}) scale({scale.to_fixed(5)})"
  """
    <g transform="translate({corner.x} {corner.y})">
    <rect width="{card_width}" height="{card_height}" fill="#fff"/>
    <g transform="{placement}">{outline_path(traced, finish)}</g>
    <text x="{card_width / 2}" y="{card_height - 8}" text-anchor="middle">{traced.keeper.title()}</text>
    </g>
    """
}

fn outline_path(traced: Traced, finish: Finish) -> Html {
  """
    <path d="{traced.outline.path()}"
      fill="{finish.fill}" stroke="{finish.stroke}" stroke-width="16" stroke-linejoin="round"/>
    """
}
