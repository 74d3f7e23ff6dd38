// The page: it passes input to the world, steps it 60 times a second, and draws it on each frame.
import browser
import gpu
import graphics
import shading { vec2 }
import ./actions
import ./arrow { Arrow }
import ./controls
import ./ending { Ending }
import ./field/field { Field, step_seconds }
import ./field/hunt { Hunt }
import ./help { Help }
import ./hud { Hud, Waymark }
import ./labels { Label }
import ./rules/family { Family }
import ./scene/scene { Scene }
import ./sound
import ./whistles
import ./world { Status, World }

// Whatever the viewer does, a family only changes in the field's step, whose claims say how.
claim never uses Family.step except [Field.step]
claim never uses Family.flush except [Field.step]
claim never uses Family.new except [Field.new]

// Nor does anything else win a feather.
claim never uses Hunt.spring except [Field.step]
claim never uses Hunt.land except [Field.step]

var screen: HTMLCanvasElement? = none
var has_gpu: Bool? = none
var gpus_lost = 0
var status: Status? = none
var names: List<Label> = []
var way: Arrow? = none

// A browser may take its GPU away, as after a long sleep, and then have none for a while.
task find_gpu {
  loop {
    @has_gpu = await gpu.start()
    if @has_gpu == true {
      await gpu.lost()
      @has_gpu = none
      @gpus_lost += 1
    }

    await sleep(2s)
  }
}

// The world outlives the GPU, and waits while there's none.
task play {
  run while @screen is some(canvas)

  var place = World()
  if canvas.client_width < 600 { place.obey(:zoom(1.35)) }  // Birds would be specks on a phone.
  loop {
    started = await Window.next_frame()
    for input in controls.collect() { place.obey(input) }
    if @has_gpu == true { await animate(edit place, canvas, started) }
  }
}

// Runs until the GPU is lost. Frame times are in milliseconds.
fn animate(edit place: World, canvas: HTMLCanvasElement, started: F64) {
  lost_before = @gpus_lost
  var picture = Scene(), last_frame = started, unspent = step_seconds / 4
  loop {
    now = await Window.next_frame()

    // A hidden tab may have a new GPU by its next frame, and the picture went with the old one.
    if @gpus_lost != lost_before { return }

    graphics.resize_to_display(canvas, most_pixels: 3_000_000)
    place.resize(F32(max(canvas.width, 1)) / F32(max(canvas.height, 1)))
    for input in controls.collect() { place.obey(input) }

    // A hidden tab gets no frames, so the gap is limited.
    unspent = min(unspent + F32(now - last_frame) / 1000, 15.5 * step_seconds)
    last_frame = now
    spend(edit place, edit unspent)
    picture.draw(canvas, place)
    latest = place.status()
    if latest.final_feathers is some(feathers) and @status?.final_feathers is none {
      ending.end_hunt(feathers)
    }

    if @status != latest { @status = latest }
    window = vec2(F32(canvas.client_width), F32(canvas.client_height))
    placed = labels.place(place, window)
    if @names != placed { @names = placed }
    aimed = arrow.place(place, window)
    if @way != aimed { @way = aimed }
  }
}

// Takes as many whole steps as there's time for, and plays the calls that are made meanwhile.
fn spend(edit place: World, edit seconds: F32) {
  before = place.field.time()
  while seconds >= step_seconds {
    place.step()
    seconds -= step_seconds
  }

  if not sound.is_on { return }
  for whistle in whistles.heard(place.field.calls, before, place.camera.view()) {
    sound.play(whistle)
  }
}

view Page() {
  <main
    class="dark"
    on.keydown={
      controls.key_down(event)
      actions.perform_shortcut(event)
    }
    on.keyup={controls.key_up(event)}
  >
    <canvas
      id="meadow"
      role="img"
      aria-label="A foggy meadow, where scattered quail call to each other and a fox prowls"
      tabindex="0"
      autofocus
      on.mount={@screen = element}
      on.pointerdown={controls.pointer_down(event)}
      on.pointermove={controls.pointer_move(event)}
      on.pointerup={controls.pointer_up(event)}
      on.pointercancel={controls.pointer_cancel(event)}
      on.wheel={controls.turn_wheel(event)}
    ></canvas>
    if @has_gpu == false {
      <p class="notice">"This page needs WebGPU."</p>
    } else if @status is some(status) {
      // The card says all that these do, for those who can't see them.
      <div class="names" aria-hidden="true">
        for label in @names {
          <span style.left="{F64(label.at.x)}px" style.top="{F64(label.at.y)}px">{label.name}</span>
        }
      </div>
      <Hud status={status}/>
      if help.is_open { <Help/> }
      if ending.verdict is some(verdict) { <Ending outcome={verdict}/> }
      if @way is some(way) { <Waymark way={way}/> }
    }
  </main>
}
