// Draws every bird.
import graphics as g
import shading { Vec2 }
import ../life/world { World }
import ../rules/counts { BirdId, bird_count }
import ./figures { Figure, Mirror, Posture }
import ./cards
import ../life/bird { Activity }
import ./flamingo
import ./lens { Lens }
import ./shadow
import ./spotlight { Spotlight, shine_on }

pub type Flock { pub readonly birds: Mirror<Figure> }

pub fn Flock.new(world: World) -> Flock {
  Flock { birds: Mirror(bird_count, world.habitat.tick, id => figure_of(world, id, :off)) }
}

pub fn Flock.refresh(edit self, world: World, spotlight: Spotlight, last_spotlight: Spotlight) {
  if spotlight == last_spotlight {
    @birds.refresh(world.habitat.tick, id => figure_of(world, id, spotlight))
  } else {
    @birds.refresh_all(world.habitat.tick, id => figure_of(world, id, spotlight))
  }
}

fn figure_of(world: World, id: BirdId, spotlight: Spotlight) -> Figure {
  bird = world.birds[id]
  Figure {
    track: bird.track,
    shade: F32(bird.shade(world.habitat)),
    posture: posture_for(bird.activity),
    is_dimmed: spotlight.dims(:bird(id), world.habitat),
  }
}

pub fn Flock.place_of(self, world: World, id: BirdId, since_tick: F32) -> Vec2 {
  figure_of(world, id, :off).pose(id, @birds.progress(id, since_tick)).at
}

table posture_for(activity: Activity) -> Posture {
  :resting     => :standing
  :feeding(_)  => :feeding
  :marching(_) => :marching
  :nesting(_)  => :nesting
}

pub fn Flock.draw_shadows(self, edit pass: g.RenderPass, lens: Lens) {
  cards.draw(
    edit pass,
    @birds,
    lens,
    pose => shadow.card(pose),
    (point, pose) => shadow.color_at(point, pose, lens),
  )
}

// Draws either the birds that are in the air, or those that aren't.
pub fn Flock.draw(self, edit pass: g.RenderPass, lens: Lens, aloft: Bool) {
  cards.draw(
    edit pass,
    @birds,
    lens,
    pose => if (pose.altitude > 0) == aloft { flamingo.card(pose, lens) } else { none },
    (point, pose) => shine_on(flamingo.color_at(point, pose, lens), pose, lens),
  )
}
