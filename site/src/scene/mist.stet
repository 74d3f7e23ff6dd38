// How the fog looks. Its thickness is the same Fog that the birds peer through, and its billows are
// noise that drifts on the breeze.
import gpu
import graphics { Fragment, Frame, Grid, Texture }
import shading { Rgb, Rgba, Vec2, exp, fract, noise, rgba, saturate, smoothstep, transparent, vec2 }
import ../rules/fog { Fog }
import ../rules/spot { meadow_meters }
import ./light { Light }
import ./swirl { Swirl }

const breeze: Vec2 = vec2(0.5, 0.14)

// The fog over each pixel, whose alpha is how much it hides. `voices` is the rings' texture.
pub fn render(
  edit frame: Frame,
  banks: Fog,
  swirl: Swirl,
  voices: Texture,
  lighting: Light,
) -> Texture {
  var thickness = Grid.filled(fog.columns, fog.rows, F32(0))
  thickness.cells = gpu.Buffer.of(banks.cells.map(cell => F32(cell) / F32(fog.usual)))
  frame.render_to_texture(voices.width, voices.height, transparent, (edit pass) => {
    pass.camera = lighting.view
    pass.fill_with_alpha(:replace, pixel => {
      at = pixel.position_2d()
      depth = thickness.sample(at / meadow_meters, shading.mix)
      (air, sunward_air) = (swirl.source_of(at), swirl.source_of(at + lighting.sunward * 1.1))
      paint(air, sunward_air, depth, pixel.sample(voices, pixel.uv), lighting)
    })
  })
}

// A little grain keeps the fog's slow gradients from showing as bands.
pub fn with_grain(pixel: Fragment, veil: Texture) -> Rgba {
  grain = 0.985 + fract(fract(pixel.x * 0.0671 + pixel.y * 0.00584) * 52.983) * 0.03
  pixel.sample(veil, pixel.uv) * rgba(grain, grain, grain, 1)
}

// How much of the ground the fog hides at a place in the picture, from 0 to 1.
pub fn hidden_at(at: Vec2, veil: Texture, lighting: Light) -> F32 {
  veil.sample(lighting.uv_of(at)).a
}

// A slope that falls away toward the sun is lit by it. `depth` is 1 for the usual thickness.
fn paint(air: Vec2, sunward_air: Vec2, depth: F32, voice: Rgba, lighting: Light) -> Rgba {
  (heap, wisps) = billows(air, lighting.time)
  (sunward_heap, _) = billows(sunward_air, lighting.time)
  relief = 1 - lighting.remoteness() * 0.62
  height = 0.5 + (heap - 0.5 + (wisps - 0.5) * 0.22) * relief + (depth - 1) * (0.65 - relief * 0.35)
  sunlit = smoothstep(0.35, 1.25, height + (heap - sunward_heap) * 1.9 * relief)
  sky = lighting.sky
  color = sky.shade.mix(sky.haze, smoothstep(0.05, 0.7, height)).mix(sky.crest, sunlit * 0.9)

  // The wisps are the last to clear, which gives a patch its ragged edge. With no call, even the
  // thinnest fog hides 0.87, which hiding.stet relies on.
  left = saturate(1 - voice.a * max(2.7 - wisps * 2 - heap * 0.8, 1.02))
  hidden = (1 - exp(-2.1 - depth * heap * 2.6)) * left.pow(1.8)
  stain(color, voice.rgb() * (0.25 + wisps * wisps * 2.6), hidden)
}

// A ring lights up the fog that's left, and shows faintly over bare ground too.
fn stain(color: Rgb, glow: Rgb, hidden: F32) -> Rgba {
  brightest = max(glow.r, max(glow.g, glow.b))
  strength = 1 - exp(-brightest)
  lit = glow / max(brightest, 0.001) + strength.powi(3) * 0.45
  (color.opaque() * hidden).mix(lit.opaque(), strength * (0.4 + hidden * 0.55))
}

// The fog's broad heaps and its fine wisps, each from 0 to 1. A slow noise bends both, so they
// curl.
fn billows(at: Vec2, time: F32) -> (F32, F32) {
  drifted = (at - breeze * time) * vec2(0.1, 0.135)
  bend = vec2(noise(drifted * 1.3 + time * 0.04), noise(drifted * 1.3 - time * 0.03 + 31))
  place = drifted + bend * 0.55
  (layers(place, time * 0.03), layers(place.rotate(vec2(3.5, -4.5)) + bend, time * 0.12))
}

// Noise at three scales. Rotating by a long vector also scales, and hides the noise's grid.
fn layers(at: Vec2, churn: F32) -> F32 {
  noise(at) * 0.55
    + noise(at.rotate(vec2(1.8, 1.2)) + churn) * 0.3
    + noise(at.rotate(vec2(1.7, 4.3)) - churn * 2) * 0.15
}
