// How the calls sound from the middle of the view.
import shading { Camera2d, clamp, smoothstep }
import ./field/calls { Call }

// `pitch` is in hertz, `volume` is from 0 to 1, and `pan` is from -1 on the left to 1 on the right.
pub data Whistle { pitch: F64, volume: F64, pan: F64, is_answer: Bool }

// Every family sings a note of one pentatonic scale, so that a field of them stays in tune.
const semitones: [F64; 8] = [0, 2, 4, 7, 9, 12, 14, 16]
const lowest_pitch = 784.0

const carrying_meters: F32 = 42

// The calls that began after `since`, and are near enough to hear.
pub fn heard(all: [Call], since: F32, view: Camera2d) -> List<Whistle> {
  ear = view.top_left + view.size / 2
  all
    .filter(call => call.time > since and (call.at - ear).length() < carrying_meters)
    .map(call => Whistle {
      pitch: lowest_pitch * 2.0.pow(semitones[call.family * 3 % 8] / 12.0),
      volume: F64(smoothstep(carrying_meters, 0, (call.at - ear).length())),
      pan: F64(clamp((call.at.x - ear.x) / 25, -1, 1)),
      is_answer: call.is_answer,
    })
}

test "a call sounds once, from its own side, and louder when it's near" {
  view = Camera2d { top_left: shading.vec2(0, 0), size: shading.vec2(100, 100) }
  all = [(F32(45), F32(2)), (F32(80), F32(2)), (F32(99), F32(2)), (F32(50), F32(1))].map(
    ((x, time)) => {
      Call { at: shading.vec2(x, 50), family: 7, time, is_answer: false }
    }
  )

  [near, far] = heard(all, 1, view) else panic("Two should be heard.")
  expect near.pan < 0.0 < far.pan and near.volume > 2.0 * far.volume and near.pitch == 1568.0
}
