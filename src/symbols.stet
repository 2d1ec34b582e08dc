// The signs on the map, each drawn around the origin.
import markup
import math { tau }
import ./palette { daylight, ink, midnight, paper }
import ./plan { Plan, Point, alley_width, coordinates, middle, unit_offset }
import ./town { Place, Town }

// The sun is light with a spiky outline, and the moon is dark with a round one, so neither needs
// its color.
pub fn sun() -> Html {
  rays = List.filled_by(20, i => {
    angle = F64(i) * tau / 20.0
    coordinates(
      Point { x: angle.sin(), y: angle.cos() }.scale(if i % 2 == 0 { 17.5 } else { 10.5 })
    )
  })

  """
    <g fill="{daylight}" stroke="{ink}" stroke-width="1.4" stroke-linejoin="round"><polygon points="{rays.join(" ")}"/><circle r="7.5"/></g>
    """
}

pub fn moon() -> Html {
  """
    <circle r="14" fill="{midnight}"/><path d="M-1,-9.5 A9.6,9.6 0 1 0 5.5,8 A10,10 0 0 1 -1,-9.5Z M5,-6 l1,3 3,1 -3,1 -1,3 -1,-3 -3,-1 3,-1Z" fill="{paper}"/>
    """
}

// A belfry seen from the front. It's kept narrow, so that the walls beside it still show.
pub fn bell_tower() -> Html {
  """
    <g transform="translate(0,2) scale(0.82)" stroke="{ink}" stroke-width="1.9" stroke-linejoin="round"><path d="M-18,21 V-15 H18 V21Z" fill="{paper}"/>
    <path d="M-23,-15 L0,-34 L23,-15Z" fill="#4f7f73"/>
    <path d="M0,-15 V-9 M-12,11 Q-8,8 -8,0 A8,9 0 0 1 8,0 Q8,8 12,11Z" fill="#8a5a1e"/>
    <circle cy="14.5" r="2" fill="{ink}"/></g>
    """
}

// The dark half of the needle points up the page, which is north.
pub fn compass() -> Html {
  """
    <g stroke="{ink}" stroke-width="1.3" stroke-linejoin="round"><circle r="17" fill="none"/>
    <path d="M-27,0 L0,-5 L27,0 L0,5Z" fill="{paper}"/><path d="M-7,0 L0,27 L7,0Z" fill="{paper}"/><path d="M-7,0 L0,-27 L7,0Z"/></g>
    <g font-size="16" font-weight="bold" text-anchor="middle"><text y="-33">N</text><text x="39" y="6">E</text><text y="45">S</text><text x="-41" y="6">W</text></g>
    """
}

pub fn placed(kind: Str, at: Point, symbol: Html) -> Html {
  "<g class=\"{kind}\" transform=\"translate({coordinates(at)})\">{symbol}</g>\n"
}

// Marks the middle of each square, so that a reader can count steps.
pub fn draw_dots(town: Town, plan: Plan) -> Html {
  dot: Html = "<circle r=\"2.4\" fill=\"{ink}\" fill-opacity=\"0.4\"/>"
  Html.join(town.places().map(place => placed("square", plan.bend(middle(place)), dot)))
}

pub fn draw_signs(town: Town, plan: Plan) -> Html {
  var signs = List<Html>()
  for (from, to) in town.borders() {
    match town.way(from, to) {
      :sun_gate => signs.push(draw_gate(from, to, "sun-gate", sun(), plan))
      :moon_gate => signs.push(draw_gate(from, to, "moon-gate", moon(), plan))
      :wall | :open => {}
    }
  }

  for place in town.places() {
    if town.has_bell(place) {
      signs.push(placed("bell", plan.bend(middle(place)), bell_tower()))
    }
  }

  Html.join(signs)
}

// A gate is a bar across the alley, with its sign in the middle.
fn draw_gate(from: Place, to: Place, kind: Str, symbol: Html, plan: Plan) -> Html {
  center = middle(from).mix(middle(to), 0.5)
  half_bar = unit_offset(from, to).perpendicular().scale(alley_width / 2.0 + 2.0)
  """
    <polyline points="{plan.points([center - half_bar, center + half_bar])}" stroke="{ink}" stroke-width="6" stroke-linecap="round"/>
    {placed(kind, plan.bend(center), symbol)}
    """
}
