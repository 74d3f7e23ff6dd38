// The page: it passes input to the world, steps it 60 times a second, and draws it on each frame.
import browser
import graphics
import shading { vec2 }
import ./actions
import ./arrow { Arrow }
import ./controls
import ./ending { Ending }
import ./field/field { Field }
import ./field/hunt { Hunt }
import ./gpu_watch
import ./help { Help }
import ./hud { ArrowView, Hud, LabelsView }
import ./labels { Label }
import ./pacer { Pacer }
import ./rules/family { Family }
import ./scene/scene { Scene }
import ./sound
import ./whistles
import ./world { Status, World }

// Whatever the viewer does, a family only changes in the field's step, whose claims say how.
claim never uses Family.step except [Field.step]
claim never uses Family.flush except [Field.step]
claim never uses Family.new except [Field.new]

// Nor does anything else win a feather.
claim never uses Hunt.spring except [Field.step]
claim never uses Hunt.land except [Field.step]

var screen: HTMLCanvasElement? = none

// What lies over the picture, as of the latest frame.
var shown_status: Status? = none
var shown_labels: List<Label> = []
var shown_arrow: Arrow? = none

// The world outlives the GPU, and waits while there's none.
task play {
  run while @screen is some(canvas)

  var world = World()
  if canvas.client_width < 600 { world.obey(:zoom(1.35)) }  // Birds would be specks on a phone.
  loop {
    started = await Window.next_frame()
    obey_controls(edit world)
    if gpu_watch.availability == :ready { await animate(edit world, canvas, started) }
  }
}

// Runs until the GPU is lost, since the scene goes with it.
fn animate(edit world: World, canvas: HTMLCanvasElement, started: F64) {
  losses_before = gpu_watch.losses
  var scene = Scene(), pacer = Pacer(started)
  loop {
    now = await Window.next_frame()
    if gpu_watch.losses != losses_before { return }

    fit_to_window(edit world, canvas)
    obey_controls(edit world)
    advance(edit world, pacer.steps_due(now))
    scene.draw(canvas, world)
    update_overlay(world, canvas)
  }
}

fn fit_to_window(edit world: World, canvas: HTMLCanvasElement) {
  graphics.resize_to_display(canvas, most_pixels: 3_000_000)
  world.resize(F32(max(canvas.width, 1)) / F32(max(canvas.height, 1)))
}

fn obey_controls(edit world: World) {
  for input in controls.collect() { world.obey(input) }
}

// Takes the steps, plays the calls that are made meanwhile, and ends a hunt that runs out of time.
fn advance(edit world: World, steps: Size) {
  (since, was_hunt_on) = (world.field.time(), world.field.is_hunt_on())
  for _ in 0..steps { world.step() }
  if sound.is_on {
    for whistle in whistles.heard(world.field.calls, since, world.camera.view()) {
      sound.play(whistle)
    }
  }

  if was_hunt_on and world.field.hunt is some(chase) and not chase.is_on() {
    ending.end_hunt(chase.feathers())
  }
}

// A var is only set when it changes, so that most frames leave the page's words alone.
fn update_overlay(world: World, canvas: HTMLCanvasElement) {
  window = vec2(F32(canvas.client_width), F32(canvas.client_height))
  new_status = world.status()
  new_labels = labels.lay_out(world, window)
  new_arrow = arrow.lay_out(world, window)
  if @shown_status != new_status { @shown_status = new_status }
  if @shown_labels != new_labels { @shown_labels = new_labels }
  if @shown_arrow != new_arrow { @shown_arrow = new_arrow }
}

view Page() {
  <main
    class="dark"
    on.keydown={
      controls.key_down(event)
      actions.perform_shortcut(event)
    }
    on.keyup={controls.key_up(event)}
  >
    <canvas
      id="meadow"
      role="img"
      aria-label="A foggy meadow, where scattered quail call to each other and a fox prowls"
      tabindex="0"
      autofocus
      on.mount={@screen = element}
      on.pointerdown={controls.pointer_down(event)}
      on.pointermove={controls.pointer_move(event)}
      on.pointerup={controls.pointer_up(event)}
      on.pointercancel={controls.pointer_cancel(event)}
      on.wheel={controls.turn_wheel(event)}
    ></canvas>
    if gpu_watch.availability == :missing {
      <p class="notice">"This page needs WebGPU."</p>
    } else if @shown_status is some(status) {
      <LabelsView labels={@shown_labels}/>
      <Hud status={status}/>
      if help.is_open { <Help/> }
      if ending.verdict is some(verdict) { <Ending outcome={verdict}/> }
      if @shown_arrow is some(shown) { <ArrowView arrow={shown}/> }
    }
  </main>
}
