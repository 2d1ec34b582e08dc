// Draws what the walker can't pass: the houses between the alleys, and the rampart around them.
import markup
import random { Rng }
import ./palette { foliage, ink, paving, roofs, stone }
import ./plan { Plan, Point, alley_width, coordinates, pitch }
import ./town { Place, Town }

const block_width = pitch - alley_width

pub fn draw_scenery(town: Town, plan: Plan, edit rng: Rng) -> Html {
  buildings = houses(town, edit rng).map(house => draw_house(house, plan))
  """
    <polygon points="{plan.points(outline(town))}" fill="{paving}"/>
    <g stroke="{ink}" stroke-linejoin="round">
    {buildings}{draw_rampart(town, plan)}</g>

    """
}

// The map is cut into plots at half the pitch. A plot with both numbers even is a square, with one
// odd it's a border, and with both odd it's a corner between four squares, which is always built
// on.
data Plot { x: Int, y: Int }

// A house covers a straight row of plots. A corner that no wall touches has a tree instead.
data House { first: Plot, last: Plot, roof: Int, is_tree: Bool }

fn built_plots(town: Town) -> List<Plot> {
  var plots = List<Plot>()
  for (from, to) in town.borders() {
    if town.way(from, to) == :wall {
      plots.push(Plot { x: from.column + to.column, y: from.row + to.row })
    }
  }

  for place in town.places() {
    if place.column > 0 and place.row > 0 {
      plots.push(Plot { x: 2 * place.column - 1, y: 2 * place.row - 1 })
    }
  }

  plots.sorted_by(plot => (plot.y, plot.x))
}

// Shares out the built plots, up to three to a house.
fn houses(town: Town, edit rng: Rng) -> List<House> {
  plots = built_plots(town)
  var vacant = Set.of(plots), found = List<House>()
  for first in plots {
    if not vacant.has(first) { continue }
    (east, south) =
      rng.choice([(1, 0), (0, 1)].filter(((x, y)) => vacant.has(first.moved(x, y)))) else (1, 0)
    var last = first
    for _ in 0..rng.between(1, 2) {
      if not vacant.has(last.moved(east, south)) { break }
      last = last.moved(east, south)
      _ = vacant.swap_remove(last)
    }

    is_tree = [(1, 0), (0, 1), (-1, 0), (0, -1)].all(((x, y)) => not plots.has(first.moved(x, y)))
    found.push(House { first, last, roof: rng.below(roofs.size), is_tree })
  }

  found
}

fn Plot.moved(self, east: Int, south: Int) -> Plot { Plot { x: @x + east, y: @y + south } }

fn Plot.center(self) -> Point { Point { x: F64(@x) * pitch / 2.0, y: F64(@y) * pitch / 2.0 } }

// Half of a plot's width and height.
fn Plot.reach(self) -> Point { Point { x: plot_width(@x) / 2.0, y: plot_width(@y) / 2.0 } }

fn plot_width(number: Int) -> F64 {
  if number % 2 == 0 { alley_width } else { block_width }
}

// A hipped roof from above, with its ridge along its longer side, and lit from the northwest.
fn draw_house(house: House, plan: Plan) -> Html {
  if house.is_tree { return draw_tree(plan.bend(house.first.center())) }
  northwest = house.first.center() - house.first.reach()
  southeast = house.last.center() + house.last.reach()
  northeast = Point { x: southeast.x, y: northwest.y }
  southwest = Point { x: northwest.x, y: southeast.y }
  hip = if southeast.x - northwest.x > southeast.y - northwest.y {
    Point { x: 0.3, y: 0.5 }
  } else {
    Point { x: 0.5, y: 0.3 }
  }

  ridge_start = northwest + hip.scale(block_width)
  ridge_end = southeast - hip.scale(block_width)
  (lit, shaded) = roofs[house.roof]
  walls = plan.polygon([northwest, northeast, southeast, southwest])
  shade = if hip.x < hip.y {
    [southwest, ridge_start, ridge_end, northeast, southeast]
  } else {
    [southwest, ridge_end, ridge_start, northeast, southeast]
  }

  """
    <polygon points="{walls}" fill="{lit}" stroke="none"/>
    <polygon points="{plan.polygon(shade)}" fill="{shaded}" stroke="none"/>
    <path d="M{plan.points([northwest, ridge_start, ridge_end, southeast])}" fill="none" stroke-opacity="0.2"/>
    <polygon class="house" points="{walls}" fill="none" stroke-width="1.3"/>

    """
}

fn draw_tree(center: Point) -> Html {
  """
    <g transform="translate({coordinates(center)})" fill="{foliage}">
    <path d="M0,-13 A7,7 0 0 1 11,-6.5 A7,7 0 0 1 11,6.5 A7,7 0 0 1 0,13 A7,7 0 0 1 -11,6.5 A7,7 0 0 1 -11,-6.5 A7,7 0 0 1 0,-13Z" stroke-width="1.3"/>
    <path d="M-6,3 A5,5 0 0 0 2,6 M1,-5 A4,4 0 0 1 6,1" stroke-opacity="0.4"/></g>

    """
}

// The middle line of the rampart, clockwise from the northwest corner, with a point for each plot.
fn outline(town: Town) -> List<Point> {
  var points = List<Point>(), plot = Plot { x: -1, y: -1 }
  for (east, south) in [(1, 0), (0, 1), (-1, 0), (0, -1)] {
    for _ in 0..2 * town.side {
      points.push(plot.center())
      plot = plot.moved(east, south)
    }
  }

  points
}

// The rampart is in two halves, which leave a gap above the entrance and another below the exit.
fn draw_rampart(town: Town, plan: Plan) -> Html {
  ring = outline(town)
  entrance = 2 * town.entrance.column + 1
  exit = 6 * town.side - 2 * town.exit.column - 1
  halves = [copy ring[entrance + 1..exit], ring[exit + 1..] + ring[..entrance]]
  var parts = List<Html>()
  for half in halves {
    line = plan.points(half)
    parts.push("""
      <g fill="none"><polyline class="rampart" points="{line}" stroke-width="{block_width + 1.3}"/>
      <polyline points="{line}" stroke="{stone}" stroke-width="{block_width - 1.3}"/>
      <polyline points="{line}" stroke-opacity="0.3" stroke-width="{block_width}" stroke-dasharray="7 7"/>
      <polyline points="{line}" stroke="{stone}" stroke-width="{block_width - 13.0}"/></g>

      """)
  }

  for corner in 0..4 {
    parts.push(draw_turret(plan.bend(ring[2 * town.side * corner])))
  }

  for beside in [entrance - 1, entrance + 1, exit - 1, exit + 1] {
    parts.push(draw_turret(plan.bend(ring[beside])))
  }

  Html.join(parts)
}

fn draw_turret(center: Point) -> Html {
  """
    <g transform="translate({coordinates(center)})" fill="{stone}"><circle r="21" stroke-width="1.3"/>
    <circle r="17.5" stroke-opacity="0.3" stroke-width="6" stroke-dasharray="5.5 5.5"/></g>

    """
}
