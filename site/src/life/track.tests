import shading { vec2 }

test "a flight to anywhere on the map lands exactly there, within a minute" (x: u8, y: u8) {
  destination = vec2(F32(x) * 6.3, F32(y) * 3.9)
  var flier = Waypoint { at: vec2(100, 300), facing: vec2(1, 0) }, seconds = 1
  while not flier.fly_toward(destination) {
    seconds += 1
    expect flier.altitude > 0 and seconds < 60
  }

  expect flier.at == destination and flier.altitude == 0
}
