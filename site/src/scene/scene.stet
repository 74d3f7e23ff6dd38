// The picture of a World. Everything that lives on the GPU is here, so it can all be made again.
import browser
import gpu
import graphics { Frame }
import shading { black }
import ../world { World }
import ./beliefs
import ./feathers
import ./knots
import ./light { Light }
import ./meadow
import ./mist
import ./pelt
import ./prizes
import ./quail
import ./rings
import ./swirl { Swirl }
import ./threads { Thread }

// `threads` were gathered at the tick `threads_tick`.
pub type Scene { swirl: Swirl, threads: gpu.Buffer<Thread>, threads_tick: Int = -1 }

pub fn Scene.new() -> Scene {
  Scene { swirl: Swirl(), threads: gpu.Buffer.of(List<Thread>()) }
}

pub fn Scene.draw(edit self, canvas: HTMLCanvasElement, world: World) {
  var frame = Frame.new(canvas)
  (field, view) = (world.field, world.camera.view())
  lighting = Light(field.time(), view, view.size.y / F32(frame.height))
  if replace(edit @threads_tick, field.tick()) != field.tick() {
    @threads = threads.gather(field.trails, lighting)
  }

  @swirl.advance(field.gusts, field.time())
  voices = rings.render(edit frame, field.calls, lighting)
  veil = mist.render(edit frame, field.fog, @swirl, voices, lighting)

  // The fog goes on before the creatures do. Each of those then looks up how much of it shows.
  frame.render_to_screen(black, (edit pass) => {
    pass.camera = view
    meadow.draw(edit pass, lighting)
    pass.fill_with_alpha(:premultiplied, pixel => mist.with_grain(pixel, veil))
    threads.draw(edit pass, @threads, field.is_hunt_on(), veil, lighting)
    knots.draw(edit pass, field.trails, veil, lighting)
    quail.draw(edit pass, world, :ground, veil, lighting)
    if world.followed_figure() is some(bird) { beliefs.draw(edit pass, field, bird, lighting) }
    pelt.draw(edit pass, field.fox, veil, lighting)
    feathers.draw(edit pass, field.frights, lighting)
    quail.draw(edit pass, world, :air, veil, lighting)
    prizes.draw(edit pass, field, lighting)
  })
}
