import ./sketches { sketch }
import ./solver { shortest_crossing }

fn steps_across(drawing: Str) -> List<Step> {
  stops = shortest_crossing(sketch(drawing), :allowed) else panic("the sketch can be crossed")
  Route.of(stops).steps()
}

test "going to a bell and back, both passes keep right" {
  steps = steps_across("ZmA-.-B")
  expect steps.map(step => lane_of(step, steps)) == [:right, :right, :right, :right, :center]
  expect run_of(steps[0], steps).start.y == lane_offset
  expect run_of(steps[3], steps).start.y == -lane_offset
}

test "going the same way twice, the second pass keeps left" {
  steps = steps_across("""
    A-.-.mZ
    m   s
    B-.-. .
    """)
  expect steps.map(step => lane_of(step, steps))
    == [:right, :right, :center, :center, :center, :center, :left, :left, :center]
}
