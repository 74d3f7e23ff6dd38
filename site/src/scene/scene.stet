// The picture of a Field. Everything that lives on the GPU is here, so it can all be made again.
import browser
import graphics { Frame }
import shading { Camera2d, black }
import ../field/field { Field }
import ./light { Light }
import ./meadow

pub type Scene {}

pub fn Scene.new() -> Scene { Scene {} }

pub fn Scene.draw(self, canvas: HTMLCanvasElement, world: Field, view: Camera2d) {
  var frame = Frame.new(canvas)
  lighting = Light(world.time(), view, view.size.y / F32(frame.height))
  frame.render_to_screen(black, (edit pass) => {
    pass.camera = view
    meadow.draw(edit pass, lighting)
  })
}
