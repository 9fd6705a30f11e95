// One member of a family of three layers, with the rises that it has in the middle one.
data Sketch { weight: F64 = 1.0, means: [F64; 3], upper: F64 = 0.0, lower: F64 = 0.0 }

// Returns whether the members' rises become these, as upper and lower ones in turn.
fn become(sketches: [Sketch], wanted: [F64]) -> Bool {
  var profiles: List<List<Parabola>> = [List.filled(3, Parabola.zero())], members = List<Member>()
  for k, sketch in sketches {
    for layer, mean in sketch.means { profiles[0][layer].mean[k] = mean }
    (profiles[0][1].upper_rise[k], profiles[0][1].lower_rise[k]) = (sketch.upper, sketch.lower)
    members.push(Member { quantity: k, weight: sketch.weight })
  }

  ease(members, edit profiles, 3)
  middle = profiles[0][1]
  every k in 0..sketches.size {
    middle.upper_rise[k].is_near(wanted[2 * k], 1e-14)
      and middle.lower_rise[k].is_near(wanted[2 * k + 1], 1e-14)
  }
}

const ramp = Sketch { means: [0.0, 10.0, 20.0], upper: 4.0, lower: 6.0 }

test "nothing gives way if the sum runs one way between its neighbors" {
  expect become([ramp, Sketch { means: [6.0, 0.0, 1.0] }], [4.0, 6.0, 0.0, 0.0])
}

test "a sum that would pass a neighbor only comes down to it" {
  expect become([ramp, Sketch { means: [8.0, 0.0, 1.0] }], [2.0, 3.0, 0.0, 0.0])
  expect become([ramp, Sketch { means: [1.0, 7.0, 0.0] }], [2.0, 3.0, 0.0, 0.0])
}

test "a sum is flat in its peaks and troughs" {
  expect become([ramp, Sketch { means: [0.0, each(11.0, -11.0), 0.0] }], [0.0; 4])
}

test "only the side that's in excess gives way, and its members do so in proportion" {
  steep = Sketch { ..ramp, weight: 3.0 }
  against = Sketch { weight: -1.0, means: [0.0, 40.0, 80.0], upper: 8.0, lower: 12.0 }
  expect become([ramp, steep, against], [2.0, 3.0, 2.0, 3.0, 8.0, 12.0])
}

test "a sum that would turn back is made level at that edge" {
  // Their slopes are 2 and -5 at the top, and 8 and -2 at the bottom.
  against = Sketch { means: [5.0, 0.0, -5.0], upper: -4.0, lower: -3.0 }
  expect become([ramp, against], [4.0, 6.0, -2.0, -2.0])
}
