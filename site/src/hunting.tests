// A hunt, as it's played on the page.
import shading { Rgb, Vec2, direction, vec2 }
import test_tabs { css, role }
import ./scene/prizes
import ./scene/quail
import ./testing/reading { expect_fit_on_phones, is_low, report, score_card }
import ./testing/viewing { Viewing, is_brown, is_fog, page_in_hunt, until_forgotten }

with test_tabs

test "H closes a quail's card and starts the clock, and Escape gives up" {
  set_time_limit(5m)
  var view = Viewing()
  view.tab.press("q")
  view.skip(1s)
  expect view.tab.count(css(".diary")) == 1 and score_card(view).is_empty()
  view.tab.press("h")
  view.skip(500ms)
  expect view.tab.count(css(".diary")) == 0 and score_card(view) == ["2:00", "0 feathers"]

  view.skip(15s)
  for key in ["f", "q", "h"] { view.tab.press(key) }
  view.skip(1s)
  expect view.tab.count(css(".diary")) == 0 and score_card(view) == ["1:44", "0 feathers"]
  expect view.tab.texts(css(".tools button"))[..2] == ["Lie low", "Give up"]

  // The help's own Escape isn't for the hunt.
  view.tab.press("?")
  expect view.tab.has_text(role(:dialog), "To surprise a bird")
  view.tab.press("escape")
  view.skip(1s)
  expect score_card(view) == ["1:43", "0 feathers"]

  view.tab.press("escape")
  view.skip(500ms)
  expect score_card(view).is_empty() and not view.tab.is_visible(role(:dialog))
  expect view.tab.is_visible("Start a hunt")
}

test "a hunt's buttons work by mouse, touch or Space, and leave the keys with the meadow" {
  set_time_limit(5m)
  way = each("mouse", "touch", "keys")
  var view = Viewing(has_touch: way == "touch")
  view.skip(1s)
  for label in ["Start a hunt", "Lie low", "Lie low", "Give up"] {
    was_low = label == "Lie low" and is_low(view)
    match way {
      "mouse" => view.tab.click(label)
      "touch" => view.tab.tap(label)
      else => view.tab.press_in(label, "space")
    }

    view.skip(1s)
    expect report(view).is_empty() and score_card(view).is_empty() == (label == "Give up")
    if label == "Lie low" { expect is_low(view) != was_low }
    if label != "Lie low" or way != "keys" { expect view.tab.is_focused(css("canvas")) }
  }
}

test "C makes the fox crouch, even with a key held, and a fresh steering key gets it up" {
  set_time_limit(5m)
  var view = page_in_hunt(after: 10s)
  view.skip(until_forgotten)
  view.pass_to_fox(500ms)
  back = view.twin.field.fox.spine[1]
  standing = view.color_at(back)
  view.press("c", :lie_low_or_get_up)
  view.pass_to_fox(1s)

  // It sinks into the fog, which is bluer than it is.
  expect is_low(view) and view.color_at(back).b > standing.b + 20

  view.tab.key_down("right")
  view.skip(500ms)
  expect not is_low(view)
  view.tab.press("c")
  view.tab.key_repeat("right")
  view.skip(500ms)
  expect is_low(view)
}

test "a line says for three seconds what came of a pounce, and the card counts the feathers" {
  set_time_limit(5m)
  var view = page_in_hunt(after: 10s)
  view.skip(until_forgotten)
  view.win_feather()
  pounce = view.twin.field.hunt?.pounces.last() else panic("It hasn't landed.")
  expect pounce.won.size == 1 and score_card(view)[1] == "1 feather"
  expect report(view) == ["{pounce.flushed} flushed, 1 feather"]
  view.skip(2500ms)
  expect report(view).size == 1
  view.skip(250ms)
  expect report(view).is_empty()

  // Every bird near by has heard that leap.
  view.tab.press("space")
  view.skip(1s)
  expect report(view)[0].ends_with(" flushed, 0 feathers") and score_card(view)[1] == "1 feather"
}

fn is_gold(color: Rgb) -> Bool { color.r > 225 and color.g > 170 and color.r > color.b + 50 }

test "a won feather rises golden over its bird's place, and then is gone" {
  set_time_limit(5m)
  var view = page_in_hunt(after: 10s)
  view.skip(until_forgotten)
  view.win_feather()
  view.pass(750ms)
  meadow = copy view.twin.field
  pounce = meadow.hunt?.pounces.last() else panic("It hasn't landed.")
  age = F32(meadow.steps - pounce.landed) / 60
  feather = prizes.prize(pounce.won[0], meadow.fox.at(), age)
  expect (feather.at - pounce.won[0]).length() < 2.5
  vanes =
    [F32(0.2), F32(-0.2)].map(side => feather.at + vec2(0, side).rotate(direction(feather.angle)))
  expect vanes.all(at => is_gold(view.color_at(at)))
  view.pass(2s)
  expect not vanes.any(at => is_gold(view.color_at(at)))
}

test "the way into a hunt, and the hunt itself, fit a phone either way up" {
  set_time_limit(5m)
  var view = Viewing(has_touch: true)
  while view.tab.count(css(".diary li")) < 7 {
    view.tab.press("q")
    view.skip(250ms)
  }

  expect_fit_on_phones(view, ".glass")
  expect_fit_on_phones(view, "button")
  view.tab.tap("Start a hunt")
  view.tab.press("space")
  view.skip(1s)
  expect report(view).size == 1
  expect_fit_on_phones(view, ".glass")
  expect_fit_on_phones(view, "button")
}

// The meadow 30 seconds into a visit, with a hunt that began at the given time. That time changes
// where every bird is. But the fox never moves, so away from it the fog is always the same.
fn hunt_from(start: Duration) -> Viewing {
  var view = Viewing()
  view.skip(250ms)
  view.tab.press("right")
  view.twin.obey(:call_off)
  view.press("-", :zoom(1 / 1.5))
  view.skip(start)
  view.press("h", :start_hunt)
  view.pass(29750ms - start)
  view
}

// Whether nothing but a bird on the ground or its footprints could change the fog at a place. A
// faint ripple runs on far beyond each ring.
fn is_under_fog(view: Viewing, at: Vec2) -> Bool {
  meadow = view.twin.field
  is_rippled = meadow.calls.any(call => {
    ripple = (meadow.time() - call.time) * 0.85 * if call.is_answer { 4.6 } else { 6 }
    ripple < 15 and ((call.at - at).length() - ripple).abs() < 1.8
  })

  view.shows(at)
    and view.is_quiet(at)
    and view.is_open(at)
    and view.is_unlit(at)
    and not is_rippled
    and (at - meadow.fox.at()).length() > 20
}

fn difference(one: Rgb, other: Rgb) -> F32 {
  change = (one - other).map(channel => channel.abs())
  max(change.r, max(change.g, change.b))
}

test "in a hunt, the picture is the same as with no bird, and afterward there's a shadow again" {
  set_time_limit(10m)
  var view = hunt_from(3s)
  birds = view.twin.field.figures.map(figure => figure.before.at)
  prints = view.twin.field.trails
    .flat_map(trail => trail.strides)
    .filter(stride => stride.tied is none and stride.trodden > 24)
    .map(stride => {
      side = (stride.to - stride.from).normalize_or_zero().perpendicular()
      stride.from.mix(stride.to, 0.22) + side * 0.125
    })

  places = (birds + prints).filter(at => is_under_fog(view, at))
  hunted = places.map(at => view.color_at(at))
  view.press("escape", :give_up)
  view.pass(250ms)
  watched = places.map(at => view.color_at(at))
  view.tab.close()

  var other = hunt_from(4s)
  empty = List
    .filled_by(places.size, k => k)
    .filter(k => is_under_fog(other, places[k]) and other.shows_only_fog(places[k]))
  bird_count = empty.count(k => birds.has(places[k]))
  expect bird_count >= 5 and empty.size - bird_count >= 5
  expect empty.all(k => hunted[k] == other.color_at(places[k]))

  other.pass(250ms)
  expect empty.count(k => difference(watched[k], other.color_at(places[k])) > 5)
    > empty.size * 3 / 4
}

// A bird that stands by itself in the middle of a call's patch.
fn caller(view: Viewing, is_alarmed: Bool) -> Vec2? {
  meadow = view.twin.field
  member = try meadow.flock.families.flat_map(covey => covey.birds).first_where(member => {
    at = member.at.meters()
    8 <= meadow.tick() - member.called_at <= 20
      and (member.known_fox(meadow.tick()) is not none) == is_alarmed
      and view.shows(at)
      and view.is_open(at)
      and meadow.figures.count(other => (other.before.at - at).length() < 2.5) == 1
      and meadow.figures.any(figure => figure.before.at == at)
  })

  member.at.meters()
}

fn wary_under_fog(view: Viewing) -> List<Vec2> {
  view.twin.field.flock.families
    .flat_map(covey => covey.birds)
    .filter(member => member.known_fox(view.twin.field.tick()) is not none)
    .map(member => member.at.meters())
    .filter(at => view.shows(at) and view.is_quiet(at) and view.is_open(at))
}

fn wears_alarm(view: Viewing, bird: Vec2) -> Bool {
  [vec2(-0.19, 0), vec2(0.19, 0)].all(side => {
    color = view.color_at(bird + quail.alarm_offset + side)
    color.r > 200 and color.g < 90 and color.b < 90
  })
}

test "in a hunt, a caller shows in its patch, with a mark of alarm if it knows of the fox" {
  set_time_limit(10m)
  var view = page_in_hunt(after: 10s)
  view.skip(until_forgotten)
  unwary = view.pass_until(seen => caller(seen, false))
  expect is_brown(view.color_at(unwary)) and not wears_alarm(view, unwary)

  // Leaps are loud, so the birds all around soon know of the fox.
  for _ in 0..60 {
    if caller(view, true) is not none and wary_under_fog(view).size >= 3 { break }
    view.press("space", :pounce)
    view.skip(1s)
  }

  view.pass(0ms)
  wary = caller(view, true) else panic("No bird that knows of the fox has called.")
  expect is_brown(view.color_at(wary)) and wears_alarm(view, wary)

  // The others that know of it are under the fog, and so are their marks.
  unseen = wary_under_fog(view)
  expect unseen.size >= 3
  expect unseen.all(at => is_fog(view.color_at(at + quail.alarm_offset + vec2(0.19, 0))))
}
