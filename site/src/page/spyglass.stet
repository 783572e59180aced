// A close view that follows one bird through its life.
import browser
import graphics
import icons { Icon }
import shading { Camera2d, Vec2, srgb, vec2 }
import ../life/census { hue_of }
import ../life/grounds
import ../life/habitat { first_bloom }
import ../life/portrait { Portrait }
import ../life/world { World }
import ../picture/rings { Ring }
import ../picture/scene { Scene }
import ../rules/counts { BirdId }
import ./camera

const paces_across = 21
const gold = srgb(0xffd66b)

type Request = nearest(Vec2) | another

var followed: BirdId = 0
var request: Request? = :nearest(first_bloom)
var caption: Portrait? = none
var glass: HTMLCanvasElement? = none

pub fn follow_nearest(place: Vec2) { @request = :nearest(place) }
pub fn follow_another() { @request = :another }

// A click is meant for the picture that's on the screen, so this comes before the birds move on.
pub fn choose_bird(scene: Scene, world: World) {
  match @request.take() {
    some(:nearest(place)) => @followed = scene.bird_nearest(world, place)
    some(:another) => @followed = world.busy_bird_after(@followed)
    none => {}
  }
}

pub fn describe_bird(world: World) { @caption = Portrait(world.birds[@followed], world.habitat) }

pub fn draw(scene: Scene, world: World) {
  canvas = @glass else return
  graphics.resize_to_display(canvas)
  center = scene.place_of(world, @followed)
  size = vec2(1, F32(canvas.height) / F32(max(canvas.width, 1))) * paces_across
  scene.draw(canvas, Camera2d { top_left: center - size / 2, size }, [
    Ring { center, radius: 2.3, color: gold },
  ])
}

// The ring that points the bird out on the lake.
pub fn marker(scene: Scene, world: World) -> Ring {
  Ring {
    center: scene.place_of(world, @followed),
    radius: max(camera.paces_across(8.0), 2.3),
    color: gold,
  }
}

fn name_of(bird: BirdId) -> Text { "No. {(bird + 1).with_commas()}" }

pub view Spyglass() {
  bird = @caption else return

  <aside class="spyglass panel" aria-label="The bird that's being followed">
    <canvas role="img" aria-label="A close view of the bird" on.mount={@glass = element}></canvas>
    <div class="caption">
      <h2>
        {name_of(bird.id)}
        if bird.mate is some(mate) { ", with {name_of(mate)}" }
      </h2>
      <p class="is-{hue_of(bird.shade).name}">
        "{bird.shade.with_noun("unit", "units")} of pigment"
      </p>
      <p>{bird.doing}</p>
    </div>
    <dl class="shares" aria-label="Its units of each feeding ground">
      for share in bird.shares {
        <div><dt>{grounds.name_of(share.ground)}</dt><dd>{share.units}</dd></div>
      }
    </dl>
    <button
      class="icon small"
      aria-label="Follow another bird"
      data-tip="Follow another bird"
      on.click={follow_another()}
    >
      <Icon name={icons.shuffle}/>
    </button>
  </aside>
}
