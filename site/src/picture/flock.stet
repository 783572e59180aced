// Draws every bird.
import graphics as g
import shading { vec2 }
import ../life/world { World }
import ../rules/counts { BirdId, bird_count }
import ./figures { Figure, Mirror, Pose, Posture }
import ./cards { Card }
import ../life/bird { Activity }
import ./flamingo
import ./lens { Lens, away_from_sun }
import ./shadow

pub type Flock { birds: Mirror<Figure> }

pub fn Flock.new(world: World) -> Flock {
  Flock { birds: Mirror(bird_count, world.habitat.tick, id => figure_of(world, id)) }
}

pub fn Flock.refresh(edit self, world: World) {
  @birds.refresh(world.habitat.tick, id => figure_of(world, id))
}

fn figure_of(world: World, id: BirdId) -> Figure {
  bird = world.birds[id]
  Figure {
    track: bird.track,
    shade: F32(bird.shade(world.habitat)),
    posture: posture_for(bird.activity),
  }
}

table posture_for(activity: Activity) -> Posture {
  :resting     => :standing
  :feeding(_)  => :feeding
  :marching(_) => :marching
  :nesting(_)  => :standing
}

pub fn Flock.draw(self, edit pass: g.RenderPass, lens: Lens) {
  cards.draw(
    edit pass,
    @birds,
    lens,
    pose => shadow_card(pose),
    (point, pose) => shadow.color_at(point, pose, lens),
  )

  // Birds in the air are drawn over those on the ground.
  for is_aloft in [false, true] {
    cards.draw(
      edit pass,
      @birds,
      lens,
      pose => if (pose.altitude > 0) == is_aloft { bird_card(pose, lens) } else { none },
      (point, pose) => flamingo.color_at(point, pose, lens),
    )
  }
}

fn bird_card(pose: Pose, lens: Lens) -> Card {
  side = max(flamingo.wing_length(pose, lens.time) + 0.05, 0.75)
  Card {
    origin: pose.at,
    facing: pose.facing * (1 + pose.altitude * 0.012),
    from: vec2(-1.1 - pose.flight(), -side),
    to: vec2(1.8 + pose.flight() * 0.4, side),
  }
}

fn shadow_card(pose: Pose) -> Card {
  if pose.flight() < 0.5 {
    return Card {
      origin: pose.at,
      facing: away_from_sun,
      from: vec2(-0.1, -1.3),
      to: vec2(2.9, 1.3),
    }
  }

  origin = pose.at + away_from_sun * (1.5 + pose.altitude * 0.8)
  Card { origin, facing: pose.facing, from: vec2(-2, -2), to: vec2(2, 2) }
}
