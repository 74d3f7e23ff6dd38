// The page: it steps the world 60 times a second, and draws it on each frame.
import browser
import gpu
import graphics
import ./field/field { step_seconds }
import ./scene/scene { Scene }
import ./world { World }

var screen: HTMLCanvasElement? = none
var has_gpu: Bool? = none

// A browser may take its GPU away, as after a long sleep, and then have none for a while.
task find_gpu {
  loop {
    @has_gpu = await gpu.start()
    if @has_gpu == true {
      await gpu.lost()
      @has_gpu = none
    }

    await sleep(2s)
  }
}

task play {
  run while @has_gpu == true and @screen is some(canvas)

  var place = World(), picture = Scene()
  var last_frame = await Window.next_frame(), unspent = step_seconds / 4
  loop {
    now = await Window.next_frame()

    // Steps are all the same length. A hidden tab gets no frames, so the gap is limited.
    unspent = min(unspent + F32(now - last_frame) / 1000, 15.5 * step_seconds)
    last_frame = now
    graphics.resize_to_display(canvas, most_pixels: 3_000_000)
    place.resize(F32(max(canvas.width, 1)) / F32(max(canvas.height, 1)))
    while unspent >= step_seconds {
      place.step()
      unspent -= step_seconds
    }

    picture.draw(canvas, place)
  }
}

view Page() {
  <main>
    <canvas role="img" aria-label="A meadow" on.mount={@screen = element}></canvas>
    if @has_gpu == false { <p>"This page needs WebGPU."</p> }
  </main>
}
