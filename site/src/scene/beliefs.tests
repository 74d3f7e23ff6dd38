import ../field/field { steps_per_second }

test "a bird's marks lie where its clues say, and not where its hidden relatives have gone" {
  var meadow = Field(1), misplaced = 0, foxes = 0
  meadow.flush()
  for _ in 0..25 * steps_per_second { meadow.step() }
  for figure in meadow.figures {
    covey = meadow.flock.families[figure.family]
    member = covey.birds[figure.rank]
    sight = meadow.fog.sight_from(member.at)
    hidden = covey.birds.filter(other => {
      other.rank != member.rank
        and (member.is_flying() or other.is_flying() or not member.at.is_within(sight, other.at))
    })

    marks = marks_of(meadow, figure)
    expect marks[0].doubt == F32(sight) / 100
    expect marks.filter(mark => mark.is_bird).map(mark => mark.at)
      == hidden.map(other => member.clues[other.rank].at.meters())
    expect marks.filter(mark => mark.color == fox_color).map(mark => mark.at)
      == [member.known_fox(covey.now)].filter_map(fox => fox.map(at => at.meters()))
    misplaced += hidden.count(other => not other.at.is_within(300, member.clues[other.rank].at))
    if member.known_fox(covey.now) is not none { foxes += 1 }
  }

  expect misplaced > 1000 and foxes > 0
}
