import ./helpers { run_for }
import ./world { World }

// One that fled ahead of the eagle may have just come down in its path, and goes up again next
// turn.
test "hardly a bird stays standing while the eagle passes over it" {
  var world = World(1), below = 0, standing = 0
  for second in 1..=30 {
    run_for(edit world, 1)
    eagle = place_at(F32(second))
    for bird in world.birds {
      if second < 4 or (bird.at() - eagle).length() > 12 { continue }
      below += 1
      if bird.destination is none and bird.track.last.altitude == 0 { standing += 1 }
    }
  }

  expect below > 100 and standing < below / 10
}
