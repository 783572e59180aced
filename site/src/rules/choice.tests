const here = Spot { x: 500, y: 400 }

fn parade(across: i16, down: i16, shade: Shade) -> Sighting? {
  Sighting { spot: Spot { x: here.x + across, y: here.y + down }, shade }
}

test "shade decides, and not distance" {
  expect choose([parade(5, 0, 56), parade(0, 160, 48), parade(9, 9, 45)], here, 50) == :join(1)
}

test "a perfect match doesn't count if it's out of sight" {
  expect choose([parade(171, 0, 50), parade(-170, 0, 58)], here, 50) == :join(1)
  expect choose([parade(121, 121, 50), parade(120, -120, 58)], here, 50) == :join(1)
}

test "a tie goes to the earlier parade" {
  expect choose([none, parade(90, 0, 55), parade(5, 0, 45)], here, 50) == :join(1)
}

test "a bird that sees nobody like itself starts its own parade" {
  expect choose([], here, 50) == :start_own
  expect choose([none, parade(0, 0, 62)], here, 50) == :start_own
  expect choose([none, parade(0, 0, 61)], here, 50) == :join(1)
}
