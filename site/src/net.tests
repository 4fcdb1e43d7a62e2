// This one flies 8 m in 1.25 s, and opens fully.
fn thrown(mesh: Mesh) -> Net { Net { aim: Aim { spin: 64 }, mesh } }

test "the net opens in the air, and lands where it was aimed" {
  midway = thrown(:medium).after(0.625, 2.0)
  expect midway.stage == :flying and midway.height > hand_height
  expect midway.radius.is_near(1.325, 0.001)
  landed = midway.after(0.625, 2.0)
  expect landed.stage == :sinking and landed.center == Point { y: 8.0 }
  expect landed.radius.is_near(2.4, 0.001)
}

test "the ring draws inward as it sinks, and stops on the bottom" {
  sinking = thrown(:medium).after(2.25, 2.0)
  expect sinking.height.is_near(-1.1, 0.001) and sinking.radius.is_near(2.057, 0.001)
  down = sinking.after(60.0, 2.0)
  expect down.stage == :on_bottom and down.height == -2.0 and down.radius.is_near(1.776, 0.001)
}

// That's 1.25 s in the air, and then 2 m at each mesh's own speed.
test "each mesh meets the bottom in its own time" {
  (mesh, seconds) = each((Mesh.fine, 3.603), (Mesh.medium, 3.068), (Mesh.wide, 2.629))
  expect thrown(mesh).after(seconds - 0.001, 2.0).stage == :sinking
  expect thrown(mesh).after(seconds + 0.001, 2.0).stage == :on_bottom
}

test "a wide mesh is on the bottom before a fine one" {
  expect thrown(:wide).after(2.7, 2.0).stage == :on_bottom
  expect thrown(:fine).after(2.7, 2.0).stage == :sinking
}

test "a fish has to be longer than the gap to be held" {
  expect not Mesh.medium.holds(Fish { id: 0, kind: :bream, length: 20 })
  expect Mesh.medium.holds(Fish { id: 0, kind: :bream, length: 21 })
}

test "a place on the ring itself isn't inside it" {
  net = Net { ..thrown(:fine), center: Point { y: 8.0 }, radius: 2.0 }
  expect net.surrounds(Point { x: 1.99, y: 8.0 })
  expect not net.surrounds(Point { x: 2.0, y: 8.0 })
  expect not net.surrounds(Point { x: 1.5, y: 9.5 })
}
