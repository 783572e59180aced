// All that's kept on the GPU, and the order in which it's drawn.
import browser
import graphics as g
import shading { Camera2d, Vec2, black }
import ../life/grounds { GroundNumber }
import ../life/ticks { seconds_at, ticks_per_second }
import ../life/world { World }
import ../rules/counts { BirdId, feather_count }
import ./figures { Figure, Mirror }
import ./molt
import ./algae
import ./nursery { Nursery }
import ./raptor
import ./reflection { Reflection }
import ./rings { Ring }
import ./flock { Flock }
import ./lens { Lens }
import ./spotlight { Spotlight }
import ./terrain

pub type Scene {
  relief: g.Texture,
  cells: g.Texture,
  flock: Flock,
  reflection: Reflection,
  nursery: Nursery,
  feathers: Mirror<Figure>,
  spotlight: Spotlight = :off,
  time: F32 = 0,
  since_tick: F32 = 0,
}

pub fn Scene.new(world: World) -> Scene {
  Scene {
    relief: terrain.survey(),
    cells: algae.new_map(),
    flock: Flock(world),
    reflection: Reflection(),
    nursery: Nursery(world.habitat),
    feathers: Mirror(feather_count, world.habitat.tick, id => molt.figure_of(world.habitat, id)),
  }
}

// `since_tick` is the part of a tick that has passed since the world's last step.
pub fn Scene.refresh(edit self, world: World, since_tick: F32, lit: GroundNumber?) {
  spotlight = Spotlight(lit, world.habitat)
  algae.refresh_map(@cells, world.habitat.ledger)
  @flock.refresh(world, spotlight, @spotlight)
  @reflection.refresh(@flock.birds)
  @nursery.refresh(world.habitat, spotlight, @spotlight)
  @feathers.refresh(world.habitat.tick, id => molt.figure_of(world.habitat, id))
  @spotlight = spotlight
  @time = seconds_at(world.habitat.tick) + since_tick / ticks_per_second
  @since_tick = since_tick
}

// Where a bird is being drawn.
pub fn Scene.place_of(self, world: World, id: BirdId) -> Vec2 {
  @flock.place_of(world, id, @since_tick)
}

pub fn Scene.bird_nearest(self, world: World, place: Vec2) -> BirdId {
  nearest = world.birds.min_by(bird => (@place_of(world, bird.id) - place).length_squared())
  nearest?.id else panic("there are birds")
}

pub fn Scene.draw(self, canvas: HTMLCanvasElement, camera: Camera2d, marks: [Ring]) {
  frame = g.Frame.new(canvas)
  pixel = camera.size.y / F32(frame.height)
  lens = Lens { camera, pixel, time: @time, since_tick: @since_tick }
  frame.render_to_screen(black, (edit pass) => {
    pass.camera = camera
    terrain.draw(edit pass, @relief, lens)
    @reflection.draw(edit pass, @relief, lens)
    algae.draw(edit pass, @cells, lens)
    @nursery.draw_nests(edit pass, lens)
    molt.draw_litter(edit pass, @cells, @relief, @spotlight.feather_opacity())
    molt.draw_afloat(edit pass, @feathers, lens, @spotlight.feather_opacity())
    @flock.draw_shadows(edit pass, lens)
    @flock.draw(edit pass, lens, aloft: false)
    @nursery.draw_young(edit pass, lens)
    @flock.draw(edit pass, lens, aloft: true)
    raptor.draw(edit pass, lens)
    terrain.draw_cloud_shadows(edit pass, lens)
    rings.draw(edit pass, marks, lens)
  })
}
