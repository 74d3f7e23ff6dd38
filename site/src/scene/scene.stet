// The picture of a World. Everything that lives on the GPU is here, so it can all be made again.
import browser
import graphics { Frame }
import shading { black }
import ../world { World }
import ./light { Light }
import ./meadow
import ./quail

pub type Scene {}

pub fn Scene.new() -> Scene { Scene {} }

pub fn Scene.draw(self, canvas: HTMLCanvasElement, world: World) {
  var frame = Frame.new(canvas)
  (field, view) = (world.field, world.camera.view())
  lighting = Light(field.time(), view, view.size.y / F32(frame.height))
  frame.render_to_screen(black, (edit pass) => {
    pass.camera = view
    meadow.draw(edit pass, lighting)
    quail.draw(edit pass, field, :ground, lighting)
    quail.draw(edit pass, field, :air, lighting)
  })
}
