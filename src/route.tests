import ./sketches { sketch }
import ./solver { shortest_crossing }

fn route_across(drawing: Str) -> Route {
  Route.of(shortest_crossing(sketch(drawing), :allowed) else panic("the sketch can be crossed"))
}

test "a walk to a far bell and back doubles back once" {
  route = route_across("ZmA-.-.-B")
  expect route.stretches.map(
    stretch => (stretch.hour, stretch.steps.size, stretch.retraced_steps())
  ) == [(:day, 3, 0), (:night, 4, 3)]
  expect route.double_backs() == 1 and route.overlaps() == 0
}

test "a short visit to a bell isn't doubling back" {
  expect route_across("ZmA-.-B").double_backs() == 0
}

test "ringing one bell twice repeats an alley at the same hour" {
  route = route_across("A-B-.sZ")
  expect route.steps().map(step => step.tracks)
    == [:fresh, :fresh, :from_same_hour, :from_other_hour, :fresh]
}

test "a walk that goes nowhere has no stretches" { expect Route.of([]).stretches.is_empty() }
