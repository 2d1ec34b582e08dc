// Draws the key's walk. A stretch keeps to the middle of an alley that it has to itself, and takes
// one side of an alley that it shares with the other hour.
import markup
import ./palette { daylight, ink, midnight, paper }
import ./plan { Plan, Point, coordinates, middle, pitch, unit_offset }
import ./route { Route, Step, Stretch, is_unbroken, never_overlaps, share_an_alley }
import ./symbols { placed }
import ./town { Town }
import ./walking { Hour, Stop }

const lane_offset = 8.5

// A lane runs straight to within this distance of a square's middle, and then curves.
const curve_reach = 22.0

type Lane = center | right | left

// The first pass keeps right. The second keeps right too if it goes the other way, and otherwise
// left. So the two run side by side around corners, and don't cross.
fn lane_of(step: Step, steps: [Step]) -> Lane {
  others = steps.filter(other => other.hour != step.hour)
  if others.any(other => other.from == step.to and other.to == step.from) { return :right }
  if not others.any(other => other.from == step.from and other.to == step.to) { return :center }
  if step.tracks == :fresh { :right } else { :left }
}

// Two steps in one alley are on its two sides. Right and left are the walker's, so those who go
// opposite ways keep to the same hand.
pub proof fn shared_alleys_have_two_lanes(stops: [Stop], first: Int, second: Int) {
  require is_unbroken(stops) and never_overlaps(stops)
  require first < second and share_an_alley(stops, second, first)

  spec steps = Route.of(stops).steps()
  spec is_head_on = stops[first].place != stops[second].place
  claim lane_of(steps[first], steps) == :right
  claim lane_of(steps[second], steps) == if is_head_on { :right } else { :left }
}

// The straight part of a step, in its lane. `forward` has length 1.
data Run { start: Point, end: Point, forward: Point }

// Where the lane is level with the middles of its two squares.
fn Run.departure(self) -> Point { @start - @forward.scale(curve_reach) }
fn Run.arrival(self) -> Point { @end + @forward.scale(curve_reach) }

fn run_of(step: Step, steps: [Step]) -> Run {
  forward = unit_offset(step.from, step.to)
  right = Point { x: -forward.y, y: forward.x }
  aside = right.scale(match lane_of(step, steps) {
    :center => 0.0
    :right => lane_offset
    :left => -lane_offset
  })

  start = middle(step.from) + aside + forward.scale(curve_reach)
  Run { start, end: start + forward.scale(pitch - 2.0 * curve_reach), forward }
}

pub fn draw_lanes(town: Town, route: Route, plan: Plan) -> Html {
  steps = route.steps()
  var lines = List<Html>(), marks = List<Html>()
  for i, stretch in route.stretches {
    runs = stretch.steps.map(step => run_of(step, steps))
    lines.push(draw_line(stretch.hour, path_through(runs, plan)))

    // No gate stands beside a tower, so there's room for the number. The first goes at the
    // entrance.
    first = runs[0]
    at = if i == 0 { first.departure() } else { first.start.mix(first.end, 0.65) }
    marks.push(draw_arrows(town, stretch, runs, plan))
    marks.push(placed("stretch", plan.bend(at), badge(stretch.hour, i + 1)))
  }

  Html.join(lines + marks)
}

fn path_through(runs: [Run], plan: Plan) -> Text {
  first = runs[0]
  last = runs[runs.size - 1]
  var path = "M{plan.points([first.departure()])}"
  for i, run in runs {
    path += if i == 0 { " L{plan.points([run.start])}" } else { curve(runs[i - 1], run, plan) }
    path += " L{plan.points([run.end])}"
  }

  path + " L{plan.points([last.arrival()])}"
}

// Joins two runs across the square between them.
fn curve(before: Run, after: Run, plan: Plan) -> Text {
  gap = after.start - before.end
  leaving = before.end + before.forward.scale(0.6 * gap.dot(before.forward))
  arriving = after.start - after.forward.scale(0.6 * gap.dot(after.forward))
  " C{plan.points([leaving, arriving, after.start])}"
}

fn fill_color(hour: Hour) -> Str {
  if hour == :day { daylight } else { midnight }
}

fn mark_color(hour: Hour) -> Str {
  if hour == :day { ink } else { paper }
}

// The dark edge makes the day's line hollow in gray, beside the night's solid one.
fn draw_line(hour: Hour, path: Str) -> Html {
  """
    <g fill="none" stroke-linecap="round" stroke-linejoin="round"><path d="{path}" stroke="{ink}" stroke-width="11"/>
    <path class="{hour}" d="{path}" stroke="{fill_color(hour)}" stroke-width="8.4"/></g>

    """
}

// An arrow goes on every second step, unless a gate's sign would hide it, and then it waits for the
// next open step. A stretch that ends at a tower always has one, since no gate stands beside a
// tower. The last stretch may have none, so it also gets an arrow in the exit's square.
fn draw_arrows(town: Town, stretch: Stretch, runs: [Run], plan: Plan) -> Html {
  var arrows = List<Html>(), next_due = 1
  for n, step in stretch.steps {
    run = runs[n]
    if n >= next_due and town.way(step.from, step.to) == :open {
      arrows.push(draw_arrow(stretch.hour, run.start.mix(run.end, 0.6), run.forward, plan))
      next_due = n + 2
    }

    if step.to == town.exit {
      arrows.push(draw_arrow(stretch.hour, run.end.mix(run.arrival(), 0.85), run.forward, plan))
    }
  }

  Html.join(arrows)
}

fn draw_arrow(hour: Hour, tip: Point, forward: Point, plan: Plan) -> Html {
  tail = tip - forward.scale(7.0)
  wing = forward.perpendicular().scale(3.2)
  "<polygon points=\"{plan.points([tail + wing, tip, tail - wing])}\" fill=\"{mark_color(hour)}\"/>\n"
}

pub fn badge(hour: Hour, number: Int) -> Html {
  """
    <circle r="10.5" fill="{fill_color(hour)}" stroke="{ink}" stroke-width="1.3"/><text y="4.8" font-family="Helvetica, Arial, sans-serif" font-size="13.5" font-weight="bold" text-anchor="middle" fill="{mark_color(hour)}">{number}</text>
    """
}
