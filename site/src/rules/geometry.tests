const origin = Point { x: 0, y: 0 }

expect bone_end(origin, 400, 0.0) == Point { x: 0, y: -400 }
expect bone_end(origin, 400, 90.0) == Point { x: 400, y: 0 }
expect bone_end(origin, 400, 210.0) == Point { x: -200, y: 346 }
expect turned_near(-170.0, 60.0) == 190.0

test "a bone points where it's aimed, all the way round" {
  for degrees in -360..=360 {
    exact = Vector.toward(F64(degrees), 420.0)
    expect bone_end(origin, 420, F64(degrees)).vector().minus(exact).length() < 1.6
    expect turned_near(exact.direction(), F64(degrees)).is_near(F64(degrees), 1e-6)
  }
}

test "the protractor reads 0 straight down, and 90° straight ahead" {
  readings = [(0, -5), (5, 0), (5, 5), (0, 5), (-3, -4)].map(
    it => measured(origin, origin.moved(it.0, it.1))
  )
  expect readings == [0, 9000, 13_500, 18_000, -3687]
}

test "the check on a bone's aim allows whole turns, and no more than its rounding" {
  ahead = Point { x: 400, y: 0 }
  expect [89.75, 90.25, -270.0, 450.0].all(aim => is_aimed(origin, ahead, 400, aim))
  expect not [89.7, 90.3, -90.0, 0.0].any(aim => is_aimed(origin, ahead, 400, aim))
}
