// The pressures of a plain ripple that comes from this bearing.
fn ripple(bearing: Int, tick: F32) -> List<Int> {
  bird_shape.map(offset => {
    ahead = vec2(F32(offset.x), F32(offset.y)).dot(toward(F32(bearing)))
    ((ahead * 0.75 + tick * 0.51).sin() * 10000).to_int_clamped()
  })
}

test "a ripple is loudest from its own bearing, and faint from the opposite one" {
  bearing = each(0..bearing_count)
  heard = powers(ripple(bearing, 3), ripple(bearing, 4))
  expect heard.max() == heard[bearing]
  expect heard[(bearing + bearing_count / 2) % bearing_count] < heard[bearing] / 10
}
