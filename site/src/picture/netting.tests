import ../aim { Aim }
import ../net { Mesh }

test "once the net is in the water, its weights are drawn on the ring that catches fish" (
  aim: Aim,
  mesh: Mesh,
) {
  net = Net { aim, mesh }.after(each(1.6, 2.5, 9.0), 2.0)
  shape = Shape.of(net)
  for eighth in 0..8 {
    angle = F64(eighth) / 8.0 * tau
    weight = project(net.center + Point.at_angle(angle) * net.radius, altitude: net.height)
    expect shape.knot(angle - shape.turn, 1.0).distance_to(weight) < 0.001
  }
}
