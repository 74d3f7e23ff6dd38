import ./rules/family { Family }
import ./rules/fog { Fog }
import ./rules/senses { Prowler }
import ./rules/weather { pea_soup }

fn run(edit covey: Family, ticks: Int, fox: Spot = Spot { x: 0, y: 0 }) {
  mist = Fog()
  for _ in 0..ticks { covey.step(mist, Prowler { at: fox, noise: 1200 }) }
}

fn diary_of(covey: Family, rank: Size) -> Diary {
  Diary(0, covey.birds[rank], covey.home, covey.now)
}

test "a diary tells where the bird last saw its family, and not where they are" {
  var covey = Family(4, Spot { x: 5000, y: 5000 }, 1)
  covey.flush(2, Spot { x: 5000, y: 7000 })
  covey.flush(0, Spot { x: 7400, y: 5000 })
  run(edit covey, 10)
  expect diary_of(covey, 2).doing == "Flying"

  run(edit covey, 21)
  diary = diary_of(covey, 2)
  expect (diary.name, diary.doing, diary.count) == ("Vetch", "Keeping still", "1 of 4 together")
  expect diary.relatives.map(entry => entry.name) == ["Mother", "Father", "Tansy"]
  expect diary.relatives[0].news == "seen 3 s ago, 20 m off"
  expect diary_of(covey, 1).count == "2 of 4 together"
}

test "a diary shows the bird's nerve failing as the fox comes near" {
  var covey = Family(4, Spot { x: 5000, y: 5000 }, 1)
  expect (diary_of(covey, 0).fox, diary_of(covey, 0).nerve) == ("Knows of no fox", 100)
  run(edit covey, 1, Spot { x: 5000, y: 5800 })
  expect (diary_of(covey, 0).fox, diary_of(covey, 0).nerve) == ("Fox 8 m off", 13)
  expect (diary_of(covey, 0).doing, diary_of(covey, 0).count) == ("At roost", "4 of 4 together")
}

test "a call is told apart from a sighting" {
  nest = Spot { x: 0, y: 0 }
  member = Bird { rank: 0, quirk: 0, nest, at: nest, clues: [] }
  at = Spot { x: 300, y: 400 }
  expect describe(Clue { at, when: 30, sense: :heard }, member, 75) == "heard 4 s ago, 5 m off"
  expect describe(Clue { at, when: 75, sense: :seen }, member, 75) == "in sight, 5 m off"
}

test "at home, a relative that the fog hides isn't said to be here" {
  var covey = Family(6, Spot { x: 5000, y: 5000 }, 1), hidden = 0
  mist = pea_soup()
  covey.flush(0, Spot { x: 5000, y: 5000 })
  for _ in 0..12 * second {
    covey.step(mist, Prowler { at: Spot { x: 0, y: 0 } })
    if covey.home is none { continue }
    diary = diary_of(covey, 0)
    in_sight = covey.birds[1..].map(other => other.at.is_within(300, covey.birds[0].at))
    expect diary.relatives.map(entry => entry.news == "here") == in_sight
    for row, entry in diary.relatives {
      sense = covey.birds[0].clues[row + 1].sense
      expect entry.is_present
        or entry.news.starts_with(if sense == :seen { "seen " } else { "heard " })
    }

    expect diary.count == "{1 + in_sight.count(is_seen => is_seen)} of 6 together"
    if in_sight.has(false) { hidden += 1 }
  }

  expect hidden > 10
}
