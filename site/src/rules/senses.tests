import ./bird { Act, Flight }

const sight = 5 * meter
const stale = Clue { at: Spot { x: 7, y: 7 }, when: 1, sense: :seen }

fn bird_at(x: Int, act: Act = :keep_still) -> Bird {
  Bird { rank: 0, quirk: x, nest: stale.at, at: Spot.nearest(x, 50 * meter), clues: [], act }
}

fn news(relative: Bird, now: Int = 9) -> Clue { news_of(relative, bird_at(0), stale, sight, now) }

test "a relative in sight is placed exactly" {
  expect news(bird_at(sight)) == Clue { at: bird_at(sight).at, when: 9, sense: :seen }
}

test "there's no news of a relative that's hidden and silent, too far to hear, or in the air" {
  at = bird_at(100).at
  expect news(bird_at(sight + 1, :walk)) == stale
  expect news(bird_at(earshot + 1, :call)) == stale
  expect news(bird_at(100, :fly(Flight { from: at, to: at, took_off: 0, lands: 20 }))) == stale
}

test "a call is placed roughly, and the guesses fall on both sides of the caller" {
  guesses = List.filled_by(200, now => news(bird_at(earshot, :answer), now))
  expect guesses.all(guess => guess.sense == :heard and 3500 <= guess.at.x <= 4500)
  expect guesses.any(guess => guess.at.x < 3700) and guesses.any(guess => guess.at.x > 4300)
}

test "a quiet fox can come closer unnoticed than a noisy one" {
  (far, near) = (bird_at(751).at, bird_at(750).at)
  expect news_of_fox(Prowler { at: far }, bird_at(0), sight, 9) is none
  expect news_of_fox(Prowler { at: far, noise: 800 }, bird_at(0), sight, 9)?.sense == :heard
  expect news_of_fox(Prowler { at: near }, bird_at(0), sight, 9)?.at == near
}
