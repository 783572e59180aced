// All that's kept on the GPU, and the order in which it's drawn.
import browser
import graphics as g
import shading { Camera2d, black }
import ./lens { Lens }
import ./terrain

pub type Scene { relief: g.Texture }

pub fn Scene.new() -> Scene { Scene { relief: terrain.survey() } }

pub fn Scene.draw(self, canvas: HTMLCanvasElement, camera: Camera2d, time: F32) {
  frame = g.Frame.new(canvas)
  lens = Lens { camera, pixel: camera.size.y / F32(frame.height), time }
  frame.render_to_screen(black, (edit pass) => {
    pass.camera = camera
    terrain.draw(edit pass, @relief, lens)
    terrain.draw_cloud_shadows(edit pass, lens)
  })
}
