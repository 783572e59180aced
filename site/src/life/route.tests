import ./dice { Dice }
import ./helpers { deep_water }
import ./lake

// Routes that start all over the lake.
fn some_routes(shallows: Shallows) -> List<Route> {
  var routes = List<Route>(), dice = Dice(1)
  for _ in 0..2_000 {
    (start, heading) = (dice.in_square() * lake.size, direction(dice.roll() * 6.283))
    if Route.find(start, heading, shallows) is some(route) { routes.push(route) }
  }

  expect routes.size > 400
  routes
}

test "a route goes in even strides and gentle bends, well clear of land and deep water" {
  shallows = Shallows()
  for route in some_routes(shallows) {
    points = route.points
    expect points.all(at => shallows.clearance_at(at) >= 16)
    for index in 2..points.size {
      (step, last_step) = (points[index] - points[index - 1], points[index - 1] - points[index - 2])
      expect step.length().is_near(6, 0.01) and (step - last_step).length() < 1.05
    }
  }
}

test "no route curls into a ring that a parade of thousands would fill" {
  for route in some_routes(Shallows()) {
    for index in 50..route.points.size {
      others = route.points[index - 50..index - 10]
      expect others.all(other => (other - route.points[index]).length() > 30)
    }
  }
}

test "no route starts on an island, in deep water or off the map" {
  shallows = Shallows()
  for start in [lake.islands[2].center, deep_water, vec2(-50, 500)] {
    expect Route.find(start, vec2(1, 0), shallows) is none
  }
}

test "the edges of the widest parade stay in the shallows, at a walk, all along any route" {
  set_time_limit(5m)
  shallows = Shallows()
  for route in some_routes(shallows) {
    for aside in [F32(-126), 126] {
      for second in -310..200 {
        along = F32(second) * 3.2
        at = route.place(vec2(along, aside), 126)
        expect shallows.has(at) and (route.place(vec2(along + 3.2, aside), 126) - at).length() < 10
      }
    }
  }
}
