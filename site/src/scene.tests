import ./preview { Preview }
import ./samples { plain_farm, plan_of }

test "on the move, the cart is drawn level with the combine and a pass to its left" {
  preview = Preview(plain_farm, plan_of([(20, 25)]))
  (now, next) = (preview.at(22), preview.at(23))
  scale = Scale(now.ground, each(true, false))
  (cart, combine) = (scale.cart(now, next, 0.5), scale.combine(now, next, 0, 0.5))
  expect (cart.x - combine.x).abs() < 1.0 and (cart.degrees, combine.degrees) == (0.0, 0.0)
  expect (combine.y - cart.y - scale.lane_height()).abs() < 0.01
  expect (scale.corn(now.ground, next.ground, 0, 0.5).x - combine.x).abs() < 2.0
}

test "a combine turns on the headland, toward its next pass" {
  preview = Preview(plain_farm, plan_of([]))
  scale = Scale(preview.at(0).ground, false)
  pose = scale.combine(preview.at(32), preview.at(33), 0, 0.0)
  expect pose.x > scale.x(990.0) and scale.y(15.0) < pose.y < scale.y(45.0)
  expect 80.0 < pose.degrees < 110.0
}

test "parked trucks line up, and one that's far away isn't drawn" {
  gate = Pose { x: 400.0, y: 0.0 }
  var trucks = List.filled(3, Truck(plain_farm))
  _ = trucks[0].fill(trucks[0].capacity)
  trucks[0].set_off_if_due(false)
  for _ in 0..30 { _ = trucks[0].drive() }
  _ = trucks[2].fill(1)
  expect [0, 1, 2].map(number => truck_pose(gate, trucks, number, 0.0)?.x)
    == [none, some(342.0), some(400.0)]
}
