const origin = Point { x: 0, y: 0 }

expect bone_end(origin, 400, 0.0) == Point { x: 0, y: -400 }
expect bone_end(origin, 400, 90.0) == Point { x: 400, y: 0 }
expect bone_end(origin, 400, 210.0) == Point { x: -200, y: 346 }
expect turned_near(-170.0, 60.0) == 190.0

test "a bone points where it's aimed, all the way round" {
  for degrees in -360..=360 {
    exact = Vector.toward(F64(degrees), 420.0)
    expect bone_end(origin, 420, F64(degrees)).vector().minus(exact).length() < 1.6
    expect turned_near(exact.direction(), F64(degrees)).is_near(F64(degrees), 1e-6)
  }
}
