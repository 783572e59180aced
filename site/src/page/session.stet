// Runs the world, and draws it at each frame.
import browser
import graphics
import ../life/census { Census }
import ../life/ticks { ticks_per_second }
import ../life/world { World }
import ../picture/rings { Ring }
import ../picture/scene { Scene }
import ./camera
import ./display
import ./light
import ./painter
import ./spyglass

// A hidden tab gets no frames, and the lake doesn't try to make up for the time that it missed.
const longest_frame_seconds = 0.25
const hurried_speed = 3.0
const census_interval_ms = 400.0

pub var is_paused = false
pub var is_hurried = false
pub var latest_census: Census? = none

var screen: HTMLCanvasElement? = none

pub fn show_on(canvas: HTMLCanvasElement) { @screen = canvas }
pub fn toggle_pause() { @is_paused = not @is_paused }
pub fn toggle_hurry() { @is_hurried = not @is_hurried }

// The GPU holds only a copy of the world, so the lake outlives the loss of it.
task play {
  var world = World(1), scene: Scene? = none
  var last_frame = await Window.next_frame(), ticks_owed = 0.0, next_census = 0.0
  loop {
    now = await Window.next_frame()
    seconds = min((now - last_frame) / 1000.0, longest_frame_seconds)
    last_frame = now

    founded = world.habitat.grounds.founded
    has_ended_or_undone = painter.carry_out_orders(edit world, F32(seconds))
    light.put_out_if_retired(world.habitat.grounds)

    // A new ground is shown at once, and so are a stroke's last units and an undo, even if the GPU
    // has just gone.
    has_news = has_ended_or_undone or world.habitat.grounds.founded > founded
    if display.status is :seeking_gpu | :no_gpu {
      if has_news { @latest_census = Census(world) }
      continue
    }

    if display.status == :blank { scene = Scene(world) }
    edit picture = scene else panic("a scene is made for each GPU")

    spyglass.choose_bird(picture, world)
    advance(edit world, edit ticks_owed, seconds)
    spyglass.describe_bird(world)
    if has_news or now >= next_census {
      @latest_census = Census(world)
      next_census = now + census_interval_ms
    }

    picture.refresh(world, F32(ticks_owed), light.lit)
    draw(picture, world)
  }
}

fn advance(edit world: World, edit ticks_owed: F64, seconds: F64) {
  speed = if @is_paused { 0.0 } else if @is_hurried { hurried_speed } else { 1.0 }
  ticks_owed += seconds * speed * ticks_per_second
  while ticks_owed >= 1.0 {
    world.step()
    ticks_owed -= 1.0
  }
}

fn draw(scene: Scene, world: World) {
  canvas = @screen else return
  graphics.resize_to_display(canvas)
  camera.resize(F64(canvas.client_width), F64(canvas.client_height))
  var marks: List<Ring> = [spyglass.marker(scene, world)]
  if painter.outline(world.habitat) is some(outline) { marks.push(outline) }
  scene.draw(canvas, camera.shown(), marks)
  spyglass.draw(scene, world)
  display.note_frame_drawn()
}
