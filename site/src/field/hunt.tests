import random
import ../rules/bird { Bird }
import ../rules/spot { Spot }
import ./field { Field }
import ./fox

// The rule for feathers, as an onlooker would apply it to a whole hunt. A bird that a landing
// flushes gives one if it's lost, knew of no fox as the leap began, and hasn't given one yet. Birds
// are numbered straight through the field.
type Referee { knew: List<Bool> = [], given: List<Int> = [], refusals: Int = 0 }

// Each bird, with whether its family is searching.
fn census(meadow: Field) -> List<(Bird, Bool)> {
  meadow.flock.families.flat_map(covey => covey.birds.map(member => (member, covey.home is none)))
}

fn Referee.watch_step(edit self, edit meadow: Field) {
  (was_leaping, now) = (meadow.fox.is_leaping(), meadow.tick())
  if not was_leaping and not meadow.fox.is_about_to_leap() { return meadow.step() }

  birds = census(meadow)
  meadow.step()
  if not was_leaping {
    @knew = birds.map(((member, _)) => member.fox is some(clue) and now - clue.when <= 100)
  } else if not meadow.fox.is_leaping() {
    for number, (member, is_lost) in birds {
      is_under = member.at.is_within(400, Spot.from_meters(meadow.fox.at()))
      if member.is_flying() or not is_under { continue }
      if is_lost and not @knew[number] and not @given.has(number) {
        @given.push(number)
      } else {
        @refusals += 1
      }
    }
  }
}

// Creeps toward the nearest bird that knows of no fox, and leaps just before it would be seen. A
// careless fox goes for any bird.
fn stalk(edit meadow: Field, is_careless: Bool) {
  from = meadow.fox.at()
  prey = census(meadow)
      .map(((member, _)) => member)
      .filter(member => is_careless or member.known_fox(meadow.tick()) is none)
      .min_by(member => (member.at.meters() - from).length().to_int_clamped())
    else return

  way = prey.at.meters() - from
  meadow.command(
    if way.length() > 9.8 {
      :walk(prey.at.meters(), fox.creep)
    } else {
      :spring(from + way.normalize_or_zero() * min(way.length(), 6.4), fox.creep)
    }
  )
}

test "through a whole hunt, the feathers are those that a referee would give" {
  set_time_limit(3m)
  var meadow = Field(1), referee = Referee {}, dice = random.new(each(0..3))
  meadow.start_hunt()
  for step in 0..120 * steps_per_second {
    if step % 30 == 0 and not meadow.fox.is_leaping() { stalk(edit meadow, dice.below(20) == 0) }
    referee.watch_step(edit meadow)
    expect meadow.hunt?.feathers() == referee.given.size
  }

  expect referee.given.size >= 3 and referee.refusals >= 3 and not meadow.is_hunt_on()
}
