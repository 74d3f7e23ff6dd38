import ./senses { Prowler }

const here = Spot { x: 5000, y: 5000 }
const long_ago = Clue { at: here, when: 0, sense: :seen }

// One of a pair, which landed at tick 20.
fn pair_member(rank: Size, other: Clue, now: Int, fox: Spot? = none) -> Bird {
  own = Clue { at: here, when: now, sense: :seen }
  Bird {
    rank,
    quirk: 5,
    nest: here,
    at: here,
    clues: if rank == 0 { [own, other] } else { [other, own] },
    fox: fox.map(at => Clue { at, when: now, sense: :seen }),
    called_at: 30,
    landed_at: 20,
  }
}

fn heard_at(x: Int, when: Int) -> Clue { Clue { at: Spot.nearest(x, 5000), when, sense: :heard } }

// What a bird chooses at each of 5,000 ticks, if a relative always called `delay` ticks before.
fn choices(rank: Size, delay: Int, fox: Spot? = none) -> List<Choice> {
  List.filled_by(5000, k => {
    now = 1000 + k
    choose(pair_member(rank, heard_at(7000, now - delay), now, fox), none, now)
  })
}

fn steps_in(chosen: [Choice]) -> List<Spot> {
  chosen.filter_map(choice => if choice is :walk(to) { to } else { none })
}

test "a young bird walks toward where it heard its elder" {
  steps = steps_in(choices(1, 30))
  expect steps.size > 4900
  expect steps.all(to => to.x > here.x and here.is_within(14, to))
}

test "an elder waits for the young to come" {
  expect choices(0, 30).all(choice => choice is :keep_still | :call)
}

test "a bird answers a call more readily than it starts one" {
  (answers, calls) =
    (choices(0, 12).count(c => c == :answer), choices(0, 30).count(c => c == :call))
  expect answers > 3 * calls > 0
}

test "a bird calls less as the fox comes closer, and then freezes" {
  answers = [2000, 1200, 800].map(gap => {
    choices(0, 12, Spot.nearest(5000 - gap, 5000)).count(choice => choice == :answer)
  })

  expect answers[0] > answers[1] > answers[2] > 0
  expect choices(1, 12, Spot { x: 5400, y: 5000 }).all(choice => choice == :keep_still)
}

test "a bird steals away from a fox that's in its way" {
  steps = steps_in(choices(1, 30, Spot { x: 5700, y: 5000 }))
  expect steps.size > 4900 and steps.all(to => to.x < here.x)
}

test "a bird with no news waits, and later casts about" {
  walks = [100, 400].map(start => {
    List
      .filled_by(80, k => choose(pair_member(1, long_ago, start + k), none, start + k))
      .count(choice => choice is :walk(_))
  })

  expect walks[0] == 0 and walks[1] > 40
}

test "a bird that hears the fox doesn't save its calls for when it guesses the fox nearer" {
  fox = Prowler { at: Spot { x: 6300, y: 5000 }, noise: 1600 }
  var when_nearer = 0, when_farther = 0
  for now in 1000..61_000 {
    asked = pair_member(1, heard_at(7000, now - 12), now)
    member = Bird { ..asked, fox: senses.news_of_fox(fox, asked, 550, now) }
    guess = member.known_fox(now) else panic("It hears the fox.")
    if choose(member, none, now) != :answer { continue }
    if here.is_within(1300, guess) { when_nearer += 1 } else { when_farther += 1 }
  }

  expect 100 < when_nearer < when_farther
}
