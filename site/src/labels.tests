import random
import ./testing/playing { point_of, run }

test "each mark in the picture has the name that the card gives that relative" {
  var world = World(), named = 0
  run(edit world, 20s)
  window = vec2(1600, 1000)
  expect lay_out(world, window).is_empty()
  for _ in 0..30 {
    world.obey(:follow_quail)
    run(edit world, 500ms)
    figure = world.followed_figure() else panic("No bird is followed.")
    var clues = copy world.field.flock.families[figure.family].birds[figure.rank].clues
    _ = clues.remove(figure.rank)
    page = world.status().diary else panic("It has a diary.")
    labels = lay_out(world, window)
    for row, entry in page.relatives {
      mark = point_of(world, clues[row].at.meters()) * window
      is_marked = entry.news.contains(" ago") and 0 <= mark.x <= 1600 and 0 <= mark.y <= 1000
      expect labels.count(label => label.name == entry.name) == if is_marked { 1 } else { 0 }
      label = labels.first_where(label => label.name == entry.name) else continue
      expect (label.at.x - mark.x).abs() <= 30 and (label.at.y - mark.y).abs() < 16 + 6 * 17
      named += 1
    }

    expect not labels.any(label => label.name == page.name)
  }

  expect named > 30
}

test "however the marks are crowded, every name is in the window and none covers another" {
  var dice = random.new(each(0..50))
  window = vec2(320, 320)
  center = each(vec2(0, 0), vec2(120, 120), vec2(240, 240))
  labels = spread(
    List.filled_by(7, k => {
      Label { name: "{k}", at: center + vec2(F32(dice.float()), F32(dice.float())) * 80 }
    }),
    window,
  )

  expect labels.size == 7
  for k, label in labels {
    expect 30 <= label.at.x <= 290 and 0 <= label.at.y <= 303
    expect labels[..k].all(other => {
      gap = (other.at - label.at).abs()
      gap.x >= 60 or gap.y > 16.99
    })
  }
}

test "a name that has room stays on its mark" {
  apart = [Label { name: "Rue", at: vec2(50, 20) }, Label { name: "Burr", at: vec2(110, 25) }]
  expect spread(apart, vec2(320, 320)) == apart
}
