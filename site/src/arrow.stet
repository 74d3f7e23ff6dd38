// The arrow beside the fox, which points to the last lost birds. It lies over the picture, so it's
// placed in the page's pixels.
import math { tau }
import shading { Camera2d, Vec2, vec2 }
import ./camera
import ./field/lost_bird { LostBird }
import ./rules/spot { Spot }
import ./scene/hiding
import ./world { World }

// `at` is the middle of the arrow, and `degrees` is how far it's turned clockwise from straight up.
pub data Arrow { family: Size, at: Vec2, degrees: F32, distance: Text }

// The room that it and its words have on each side of `at`, which style.css has to keep within.
const room: Vec2 = vec2(22, 30)

// It stands this many meters from the fox, so as to clear it at any zoom, and then some pixels
// more.
const clearance: F32 = 2
const margin: F32 = 28

// `window` is the size of the picture, in pixels.
pub fn lay_out(world: World, window: Vec2) -> Arrow? {
  // It never points to a family that's together, and never shows while a quail is followed.
  claim if result is some(shown) {
    world.field.flock.families[shown.family].home is none and world.followed_figure() is none
  }

  Arrow(try target_of(world), world.field.fox.at(), world.camera.view(), window)
}

fn Arrow.new(target: LostBird, fox: Vec2, view: Camera2d, window: Vec2) -> Arrow {
  offset = target.at.meters() - fox
  heading = offset.normalize_or_zero()
  at = camera.point_of(fox + heading * clearance, view) * window + heading * margin
  Arrow {
    family: target.family,
    at: at.min(window - room).max(room),
    degrees: offset.x.atan2(-offset.y) / tau * 360,
    distance: "{offset.length().round().to_int_clamped()} m",
  }
}

fn target_of(world: World) -> LostBird? {
  // In a hunt, it points to a bird that's in the air, or else to a place that the calls have
  // cleared.
  claim if result is some(found) and world.field.is_hunt_on() {
    hiding.have_cleared(world.field.calls, found.at.meters(), world.field.time())
      or any member in world.field.flock.families[found.family].birds {
        member.at == found.at and member.is_flying()
      }
  }

  if world.followed_figure() is not none { return none }
  meadow = world.field
  lost_bird.find(
    meadow.flock.families,
    Spot.from_meters(meadow.fox.at()),
    member => hiding.is_hidden(member, meadow),
  )
}
