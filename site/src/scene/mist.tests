import random
import shading { Camera2d }
import ./hiding { ample_clearing, uncovered }

test "no fog uncovers the ground without a call, however thin it is or whatever glows on it" {
  var dice = random.new(each(0..4))
  depth = F32(each(fog.thinnest, fog.usual, fog.thickest)) / F32(fog.usual)
  for _ in 0..2000 {
    at = vec2(F32(dice.float()), F32(dice.float())) * meadow_meters
    lighting = Light(F32(dice.float()) * 3600, Camera2d { top_left: at, size: at }, 0.1)
    glow = shading.rgb(1, 0.5, 0) * F32(dice.below(3))
    expect uncovered(paint(at, at + 1, depth, glow.with_alpha(0), lighting).a) == 0
    expect uncovered(paint(at, at + 1, depth, glow.with_alpha(1), lighting).a) == 1
    expect uncovered(paint(at, at + 1, depth, glow.with_alpha(ample_clearing), lighting).a) > 0.6
  }
}
