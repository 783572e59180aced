// Draws every bird.
import graphics as g
import shading { Vec2 }
import ../life/world { World }
import ../rules/counts { BirdId, bird_count }
import ./figures { Figure, Mirror, Posture }
import ./cards
import ../life/bird { Activity }
import ./flamingo
import ./lens { Lens }
import ./shadow

pub type Flock { pub readonly birds: Mirror<Figure> }

pub fn Flock.new(world: World) -> Flock {
  Flock { birds: Mirror(bird_count, world.habitat.tick, id => figure_of(world, id)) }
}

pub fn Flock.refresh(edit self, world: World) {
  @birds.refresh(world.habitat.tick, id => figure_of(world, id))
}

fn figure_of(world: World, id: BirdId) -> Figure {
  bird = world.birds[id]
  Figure {
    track: bird.track,
    shade: F32(bird.shade(world.habitat)),
    posture: posture_for(bird.activity),
  }
}

pub fn Flock.place_of(self, world: World, id: BirdId, since_tick: F32) -> Vec2 {
  figure_of(world, id).pose(id, @birds.progress(id, since_tick)).at
}

table posture_for(activity: Activity) -> Posture {
  :resting     => :standing
  :feeding(_)  => :feeding
  :marching(_) => :marching
  :nesting(_)  => :nesting
}

pub fn Flock.draw_shadows(self, edit pass: g.RenderPass, lens: Lens) {
  cards.draw(
    edit pass,
    @birds,
    lens,
    pose => shadow.card(pose),
    (point, pose) => shadow.color_at(point, pose, lens),
  )
}

// Draws either the birds that are in the air, or those that aren't.
pub fn Flock.draw(self, edit pass: g.RenderPass, lens: Lens, aloft: Bool) {
  cards.draw(
    edit pass,
    @birds,
    lens,
    pose => if (pose.altitude > 0) == aloft { flamingo.card(pose, lens) } else { none },
    (point, pose) => flamingo.color_at(point, pose, lens),
  )
}
