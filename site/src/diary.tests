import ./rules/fog { Fog }
import ./rules/senses { Prowler }

fn run(edit covey: Family, ticks: Int, fox: Spot = Spot { x: 0, y: 0 }) {
  mist = Fog()
  for _ in 0..ticks { covey.step(mist, Prowler { at: fox, noise: 1200 }) }
}

test "a diary tells where the bird last saw its family, and not where they are" {
  var covey = Family(4, Spot { x: 5000, y: 5000 }, 1)
  covey.flush(2, Spot { x: 5000, y: 7000 })
  covey.flush(0, Spot { x: 7400, y: 5000 })
  run(edit covey, 10)
  expect Diary(0, covey, 2).doing == "Flying"

  run(edit covey, 21)
  diary = Diary(0, covey, 2)
  expect (diary.name, diary.doing, diary.count) == ("Vetch", "Keeping still", "1 of 4 together")
  expect diary.relatives.map(entry => entry.name) == ["Mother", "Father", "Tansy"]
  expect diary.relatives[0].news == "seen 3 s ago, 20 m off"
  expect Diary(0, covey, 1).count == "2 of 4 together"
}

test "a diary shows the bird's nerve failing as the fox comes near" {
  var covey = Family(4, Spot { x: 5000, y: 5000 }, 1)
  expect (Diary(0, covey, 0).fox, Diary(0, covey, 0).nerve) == ("Knows of no fox", 100)
  run(edit covey, 1, Spot { x: 5000, y: 5800 })
  expect (Diary(0, covey, 0).fox, Diary(0, covey, 0).nerve) == ("Fox 8 m off", 13)
  expect (Diary(0, covey, 0).doing, Diary(0, covey, 0).count) == ("At roost", "4 of 4 together")
}

test "a call is told apart from a sighting" {
  member = Bird { rank: 0, quirk: 0, at: Spot { x: 0, y: 0 }, clues: [] }
  at = Spot { x: 300, y: 400 }
  expect describe(Clue { at, when: 30, sense: :heard }, member, 75) == "heard 4 s ago, 5 m off"
  expect describe(Clue { at, when: 75, sense: :seen }, member, 75) == "in sight, 5 m off"
}
