import ./sketches { at, scattered, sketch }

fn two_gates() -> Town {
  sketch("""
    A-.sB
    m   |
    . .-Z
    """)
}

test "a gate is found from either of its squares, in either case" {
  expect find_gate(two_gates(), each("1,2,E", "1,2,e", "1,3,W", "1,3,w", "01,002,E"))
    == Gate { from: at(1, 0), to: at(2, 0) }
  expect find_gate(two_gates(), each("1,1,S", "1,1,s", "2,1,N", "2,1,n"))
    == Gate { from: at(0, 0), to: at(0, 1) }
}

test "a gate is named by its E or S form" {
  expect find_gate(two_gates(), "1,3,w").name() == "1,2,E"
  expect find_gate(two_gates(), "02,1,N").name() == "1,1,S"
}

test "a name is two numbers and a letter, with only commas between" {
  wrong_parts = ["", "1,2", "1,2,", ",2,E", "1,,E", "1,2,E,", "1,2,E,1", "E,1,2", "1 2 E"]
  wrong_numbers = ["+1,2,E", "-1,2,E", "1.0,2,E", "1, 2,E", "18446744073709551617,2,E"]
  wrong_sides = ["1,2,X", "1,2,East", "1,2,É", "1,2,E "]
  for name in wrong_parts[..] + wrong_numbers + wrong_sides {
    expect find_gate(two_gates(), name) fails :malformed
  }
}

test "a square outside the town is refused, even if that side of it faces the town" {
  name = each("0,1,S", "1,0,E", "4,1,N", "1,4,W", "13,1,N", "9223372036854775807,1,S")
  expect find_gate(two_gates(), name) fails :outside
}

test "a wall, an open alley and the rampart aren't gates" {
  name = each("1,2,S", "1,1,E", "1,1,N", "1,1,W", "1,3,E", "3,3,S")
  expect find_gate(two_gates(), name) fails :no_gate
}

test "every gate is found by its name, and no other border is" (seed: Int) {
  town = scattered(seed)
  for (from, to) in town.borders() {
    gate = Gate { from, to }
    if town.way(from, to) is :sun_gate | :moon_gate {
      expect find_gate(town, gate.name()) == gate
    } else {
      expect find_gate(town, gate.name()) fails :no_gate
    }
  }
}
