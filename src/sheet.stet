// Sets a puzzle on a page, with its title and its rules.
import markup
import random
import ./lanes { badge, draw_lanes }
import ./palette { ink, paper }
import ./plan { Plan, Point, coordinates, middle, pitch }
import ./puzzle { Puzzle }
import ./route { Route }
import ./scenery { draw_scenery }
import ./symbols { bell_tower, compass, draw_dots, draw_signs, moon, placed, sun }
import ./town { Town }

const page_width = 840.0
const map_top = 108.0
const map_width = 800.0
const footer_top = map_top + map_width + 12.0

// The room around the outermost squares' middles, for the rampart and the signs at its two gaps.
const map_margin = 86.0

// The reader's machine picks the font, so words are given room for a wide one, such as DejaVu
// Serif. This is a subtitle's average letter in that, as a part of the font's size.
const plain_letter_width = 0.54
const opened_letter_width = 0.55  // With a gate's name too, the longest subtitles need a bit more.

const rules_height = 172.0
const how_to_enter_height = 130.0
const legend_height = 96.0
const stretches_per_row = 4
const row_height = 32.0

// The line below the title.
data Subtitle { text: Text, font_size: F64 }

// What goes below the map.
data Footer { drawing: Html, height: F64 }

pub fn puzzle_sheet(puzzle: Puzzle) -> Text { unsolved_sheet(puzzle, rules()) }

pub fn contest_sheet(puzzle: Puzzle) -> Text {
  unsolved_sheet(puzzle, rules().above(how_to_enter()))
}

fn unsolved_sheet(puzzle: Puzzle, footer: Footer) -> Text {
  challenge = "{puzzle.name()} · Can you cross the town in {puzzle.step_count()} steps?"
  page(fit_subtitle(challenge, puzzle), draw_map(puzzle.town, none, puzzle.seed), footer)
}

pub fn key_sheet(puzzle: Puzzle) -> Text {
  route = Route.of(puzzle.key)
  summary = "Key to {puzzle.name()} · Shortest walk: {puzzle.step_count()} steps, doubling back {route.double_backs()} times"
  page(fit_subtitle(summary, puzzle), draw_map(puzzle.town, route, puzzle.seed), itinerary(route))
}

// The text has the puzzle's name in it. A long seed makes that long, so it shrinks to the map's
// width.
fn fit_subtitle(text: Str, puzzle: Puzzle) -> Subtitle {
  letter_width = if puzzle.taken_out is none { plain_letter_width } else { opened_letter_width }
  font_size = min(19.0, (map_width / (letter_width * F64(text.char_count()))).floor())
  Subtitle { text, font_size }
}

fn page(subtitle: Subtitle, map: Html, footer: Footer) -> Text {
  height = footer_top + footer.height
  svg: Html = """
    <svg xmlns="http://www.w3.org/2000/svg" width="{page_width}" height="{height}" viewBox="0 0 {page_width} {height}" font-family="Georgia, 'Liberation Serif', serif" fill="{ink}">
    <title>Alleys That Change at Dusk, {subtitle.text}</title>
    <rect width="{page_width}" height="{height}" fill="{paper}"/>
    <text x="{page_width / 2.0}" y="58" font-size="38" text-anchor="middle">Alleys That Change at Dusk</text>
    <text x="{page_width / 2.0}" y="90" font-size="{subtitle.font_size}" font-style="italic" text-anchor="middle">{subtitle.text}</text>
    {map}<g transform="translate(0,{footer_top})" font-size="18">
    {footer.drawing}</g>
    </svg>

    """
  svg.xml()
}

// Every size of town is scaled to the same frame.
fn draw_map(town: Town, route: Route?, seed: Int) -> Html {
  var rng = random.stream(seed, 1)
  plan = Plan(edit rng)
  scale = map_width / (F64(town.side - 1) * pitch + 2.0 * map_margin)
  corner = Point { x: (page_width - map_width) / 2.0, y: map_top }
  ground = if route is some(walk) { draw_lanes(town, walk, plan) } else { draw_dots(town, plan) }
  """
    <g class="map" transform="translate({coordinates(corner)}) scale({scale.to_fixed(4)}) translate({map_margin},{map_margin})">
    {draw_scenery(town, plan, edit rng)}{ground}{draw_signs(town, plan)}{draw_ends(town, plan)}</g>

    """
}

fn draw_ends(town: Town, plan: Plan) -> Html {
  gap = Point { x: 0.0, y: pitch / 2.0 }
  arrow: Html = "<path d=\"M-3,-16 H3 V-2 H9 L0,12 L-9,-2 H-3Z\"/>"
  way_in: Html = "{arrow}<text y=\"-26\">IN</text>"
  way_out: Html = "{arrow}<text y=\"39\">OUT</text>"
  """
    <g font-size="18" font-weight="bold" text-anchor="middle">
    {placed("entrance", plan.bend(middle(town.entrance) - gap), way_in)}{placed("exit", plan.bend(middle(town.exit) + gap), way_out)}</g>

    """
}

fn Footer.above(self, lower: Footer) -> Footer {
  drawing: Html = "{@drawing}<g transform=\"translate(0,{@height})\">{lower.drawing}</g>\n"
  Footer { drawing, height: @height + lower.height }
}

fn rules() -> Footer {
  drawing: Html = """
    {legend()}<g text-anchor="middle"><text x="{page_width / 2.0}" y="96">You enter by day. A bell rings every time you step onto its tower.</text>
    <text x="{page_width / 2.0}" y="121">You may turn back anywhere, and leave at either hour.</text>
    <text x="{page_width / 2.0}" y="146">A step takes you to the next dot or tower. Count from the dot at IN to the dot at OUT.</text></g>

    """
  Footer { drawing, height: rules_height }
}

// This is the same for every town, so it can't give away any of a key.
fn how_to_enter() -> Footer {
  drawing: Html = """
    {placed("compass", Point { x: 92.0, y: 56.0 }, compass())}<text x="170" y="25" font-weight="bold">To enter, write down your walk from the dot at IN.</text>
    <text x="170" y="50">N, E, S and W are each one step, and N is up the page.</text>
    <text x="170" y="75">A count just before a letter repeats it, so 3W is WWW.</text>
    <text x="170" y="100">Spaces and commas between moves mean nothing.</text>
    """
  Footer { drawing, height: how_to_enter_height }
}

// Lists the stretches in order, under the numbers that they have on the map.
fn itinerary(route: Route) -> Footer {
  var entries: List<Html> = [legend()]
  for i, stretch in route.stretches {
    x = 70.0 + F64(i % stretches_per_row) * 185.0
    y = 98.0 + F64(i / stretches_per_row) * row_height
    entries.push(placed("legend", Point { x, y }, badge(stretch.hour, i + 1)))
    entries.push("""
      <text class="itinerary" x="{x + 20.0}" y="{y + 5.5}" font-size="16">{stretch.steps.size.with_noun("step", "steps")} by {stretch.hour}</text>

      """)
  }

  rows = route.stretches.size.ceil_div(stretches_per_row)
  Footer { drawing: Html.join(entries), height: legend_height + F64(rows) * row_height }
}

fn legend() -> Html {
  Html.join([
    legend_entry(70.0, sun(), "Sun gate", "open only by day"),
    legend_entry(320.0, moon(), "Moon gate", "open only by night"),
    legend_entry(585.0, bell_tower(), "Bell tower", "swaps day and night"),
  ])
}

fn legend_entry(x: F64, symbol: Html, name: Str, meaning: Str) -> Html {
  """
    {placed("legend", Point { x, y: 42.0 }, symbol)}<text x="{x + 32.0}" y="37" font-weight="bold">{name}</text><text x="{x + 32.0}" y="59">{meaning}</text>

    """
}
