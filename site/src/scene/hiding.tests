// What a hunt hides, as the page draws it. quail.tests, threads.tests and mist.tests run each
// shader's part without a page, and ../arrow.tests has the arrow's.
import shading { Rgb }
import test_tabs
import ../testing/viewing { Viewing, first_print, is_brown, is_fog, page_in_hunt, until_forgotten }
import ./quail

with test_tabs

// The meadow 30 seconds into a visit, with a hunt that began at the given time. That time changes
// where every bird is. But the fox never moves, so away from it the fog is always the same.
fn hunt_from(start: Duration) -> Viewing {
  var view = Viewing()
  view.skip(250ms)
  view.tab.press("right")
  view.twin.obey(:call_off)
  view.press("-", :zoom(1 / 1.5))
  view.skip(start)
  view.press("h", :start_hunt)
  view.pass(29750ms - start)
  view
}

// Whether nothing but a bird on the ground or its footprints could change the fog at a place. A
// faint ripple runs on far beyond each ring.
fn is_under_fog(view: Viewing, at: Vec2) -> Bool {
  meadow = view.twin.field
  is_rippled = meadow.calls.any(call => {
    ripple = (meadow.time() - call.time) * 0.85 * if call.is_answer { 4.6 } else { 6 }
    ripple < 15 and ((call.at - at).length() - ripple).abs() < 1.8
  })

  view.shows(at)
    and view.is_quiet(at)
    and view.is_open(at)
    and view.is_unlit(at)
    and not is_rippled
    and (at - meadow.fox.at()).length() > 20
}

fn difference(one: Rgb, other: Rgb) -> F32 {
  change = (one - other).map(channel => channel.abs())
  max(change.r, max(change.g, change.b))
}

test "in a hunt, the picture is the same as with no bird, and afterward there's a shadow again" {
  set_time_limit(10m)
  var view = hunt_from(3s)
  birds = view.twin.field.figures.map(figure => figure.before.at)
  prints = view.twin.field.trails
    .flat_map(trail => trail.strides)
    .filter(stride => stride.tied is none and stride.trodden > 24)
    .map(first_print)

  places = (birds + prints).filter(at => is_under_fog(view, at))
  hunted = places.map(at => view.color_at(at))
  view.press("escape", :give_up)
  view.pass(250ms)
  watched = places.map(at => view.color_at(at))
  view.tab.close()

  var other = hunt_from(4s)
  empty = List
    .filled_by(places.size, k => k)
    .filter(k => is_under_fog(other, places[k]) and other.shows_only_fog(places[k]))
  bird_count = empty.count(k => birds.has(places[k]))
  expect bird_count >= 5 and empty.size - bird_count >= 5
  expect empty.all(k => hunted[k] == other.color_at(places[k]))

  other.pass(250ms)
  expect empty.count(k => difference(watched[k], other.color_at(places[k])) > 5)
    > empty.size * 3 / 4
}

// A bird that stands by itself in the middle of a call's patch.
fn caller(view: Viewing, is_alarmed: Bool) -> Vec2? {
  meadow = view.twin.field
  member = try meadow.flock.families.flat_map(covey => covey.birds).first_where(member => {
    at = member.at.meters()
    8 <= meadow.tick() - member.called_at <= 20
      and (member.known_fox(meadow.tick()) is not none) == is_alarmed
      and view.shows(at)
      and view.is_open(at)
      and meadow.figures.count(other => (other.before.at - at).length() < 2.5) == 1
      and meadow.figures.any(figure => figure.before.at == at)
  })

  member.at.meters()
}

fn wary_under_fog(view: Viewing) -> List<Vec2> {
  view.twin.field.flock.families
    .flat_map(covey => covey.birds)
    .filter(member => member.known_fox(view.twin.field.tick()) is not none)
    .map(member => member.at.meters())
    .filter(at => view.shows(at) and view.is_quiet(at) and view.is_open(at))
}

fn wears_alarm(view: Viewing, bird: Vec2) -> Bool {
  [vec2(-0.19, 0), vec2(0.19, 0)].all(side => {
    color = view.color_at(bird + quail.alarm_offset + side)
    color.r > 200 and color.g < 90 and color.b < 90
  })
}

test "in a hunt, a caller shows in its patch, with a mark of alarm if it knows of the fox" {
  set_time_limit(10m)
  var view = page_in_hunt(after: 10s)
  view.skip(until_forgotten)
  unwary = view.pass_until(seen => caller(seen, false))
  expect is_brown(view.color_at(unwary)) and not wears_alarm(view, unwary)

  // Leaps are loud, so the birds all around soon know of the fox.
  for _ in 0..60 {
    if caller(view, true) is not none and wary_under_fog(view).size >= 3 { break }
    view.press("space", :pounce)
    view.skip(1s)
  }

  view.pass(0ms)
  wary = caller(view, true) else panic("No bird that knows of the fox has called.")
  expect is_brown(view.color_at(wary)) and wears_alarm(view, wary)

  // The others that know of it are under the fog, and so are their marks.
  unseen = wary_under_fog(view)
  expect unseen.size >= 3
  expect unseen.all(at => is_fog(view.color_at(at + quail.alarm_offset + vec2(0.19, 0))))
}
