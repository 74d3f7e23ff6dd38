// The picture, as the page draws it outside a hunt.
import math { tau }
import shading { Vec2, direction, exp, vec2 }
import test_tabs
import ../rules/knot
import ../rules/spot
import ../testing/viewing {
  Viewing, first_print, is_brown, is_fog, is_fur, is_grass, likeness, side_of,
}

with test_tabs

// Twelve places that are evenly spaced around a center.
fn circle(center: Vec2, radius: F32) -> List<Vec2> {
  List.filled_by(12, k => center + direction(F32(k) * tau / 12) * radius)
}

test "flushed birds fly above the fog" {
  set_time_limit(5m)
  var view = Viewing()
  view.pass(3s)
  flying =
    view.twin.field.figures.filter(bird => bird.before.lift > 0.7 and view.shows(bird.before.at))
  expect flying.size > 20
  expect flying.count(bird => is_brown(view.color_at(bird.before.at))) > flying.size * 3 / 4

  // Each has its family's color on its breast, which is at the front.
  expect flying.count(bird => {
    likeness(view.color_at(bird.before.at + bird.before.facing * 0.36), bird.family) > 0.8
  }) > flying.size * 2 / 3
}

test "a call is a ring in its family's color, and uncovers the caller and the meadow" {
  set_time_limit(5m)
  var view = Viewing()
  view.pass(8s)
  for _ in 0..2 {
    call = view.pass_until(seen => seen.twin.field.calls.first_where(call => {
      is_alone =
        seen.twin.field.calls.all(other => other == call or (other.at - call.at).length() > 9)
      0.8 < seen.twin.field.time() - call.time < 1.25
        and seen.shows(call.at, 5)
        and is_alone
        and circle(call.at, 2.5).all(at => seen.is_open(at))
    }))

    age = view.twin.field.time() - call.time
    reach = (if call.is_answer { 4.6 } else { 6 }) * (1 - exp(age * -1.5))
    expect circle(call.at, reach).count(at => likeness(view.color_at(at), call.family) > 0.8) >= 7
    ground = circle(call.at, 1.6).filter(at => view.is_bare(at))
    expect ground.count(at => is_grass(view.color_at(at))) > ground.size / 2
    expect is_brown(view.color_at(call.at))
  }
}

test "away from the calls there's only fog, and the birds in it are shadows" {
  set_time_limit(5m)
  var view = Viewing()
  view.pass(8s)
  hidden = view.twin.field.figures
    .map(bird => bird.before.at)
    .filter(
      at => view.shows(at) and view.is_quiet(at) and (at - view.twin.field.fox.at()).length() > 5
    )
    .filter(at => [at, at + 1.2].all(place => view.is_open(place) and view.is_unlit(place)))
  expect hidden.size > 10
  expect hidden.all(at => is_fog(view.color_at(at)) and is_fog(view.color_at(at + 1.2)))
  expect hidden.count(at => view.color_at(at).g < view.color_at(at + 0.7).g - 5)
    > hidden.size * 2 / 3
}

test "a reunion lights up the family's footprints, and ties them in a knot" {
  set_time_limit(10m)
  var view = Viewing()
  family = view.pass_until(seen => seen.twin.field.trails.find_where(trail => {
    trail.knot is some(tie)
      and tie.left is none
      and tie.tied > 0
      and 12 < seen.twin.field.time() - tie.tied < 20
      and seen.shows(tie.at, 6)
      and seen.is_quiet(tie.at)
      and seen.is_open(tie.at)
  }))

  trails = view.twin.field.trails
  tie = trails[family].knot else panic("It has a knot.")

  // The whole knot glows, so a strand has to stand out from the gap beside it. A bird that stands
  // on either would hide it.
  braid = List.filled_by(600, k => tie.at + knot.strand(k % tie.strands, tie.strands, F32(k) / 600))
  pairs = braid.filter_map(at => {
    gap = try [F32(0.3), F32(-0.3)]
      .map(off => at + (at - tie.at).normalize_or_zero() * off)
      .first_where(place => braid.all(cord => (cord - place).length() > 0.22))
    if view.is_bare(at) and view.is_bare(gap) and view.is_open(at) { (at, gap) } else { none }
  })

  spread = List.filled_by(20, k => pairs[k * pairs.size / 20])
  expect spread.count(((at, gap)) => {
    // A strand may be lighter or darker than the fog.
    change = (view.color_at(at) - view.color_at(gap)).map(channel => channel.abs())
    likeness(view.color_at(at), family) > 0.8 and change.r + change.g + change.b > 30
  }) > 16

  strides = trails[family].strides.filter(
    stride => view.shows(stride.to) and (stride.to - tie.at).length() > 3
  )
  sample = List.filled_by(20, k => strides[k * strides.size / 20])
  expect sample.count(stride => {
    view.stands_out(first_print(stride), stride.to + side_of(stride) * 0.6, family)
  }) > 12
}

test "the fox is red with a white tip to its tail, and the view follows it" {
  set_time_limit(5m)
  var view = Viewing()
  view.pass(15s)
  hunter = view.twin.field.fox
  expect (hunter.at() - spot.meadow_meters / 2).length() > 4
  expect view.shows_fox() and is_fur(view.color_at(hunter.spine[4]))

  tip = view.color_at(hunter.spine[5].mix(hunter.spine[6], 0.5))
  expect tip.r > 200 and tip.g > 190 and tip.b > 170
}

test "a pounce on a family leaves feathers in the air" {
  set_time_limit(5m)
  var view = Viewing()
  view.skip(7s)
  prey =
    view.twin.field.figures.map(figure => figure.before.at).first_where(at => view.shows(at, 9))
  view.tap(prey else panic("There's no bird in view."))
  fright = view.pass_until(seen => {
    seen.twin.field.frights.first_where(fright => 2 < seen.twin.field.time() - fright.time < 2.6)
  })

  // A feather's quill end is cream, which is far redder than any fog.
  quills = List
    .filled_by(4, k => feathers.feather(fright, k, view.twin.field.time()))
    .map(feather => view.color_at(feather.at - direction(feather.angle) * 0.08))
  expect quills.count(color => color.r > color.b + 15 and color.g > 150) >= 3
}

test "a searching bird leaves footprints that show through the fog" {
  set_time_limit(5m)
  var view = Viewing()
  view.pass(16s)
  (now, trails) = (view.twin.field.time(), view.twin.field.trails)
  var checked = 0, seen = 0
  for family, trail in trails {
    stride = trail.strides.first_where(stride => {
      now - stride.trodden < 3
        and view.shows(stride.to)
        and view.is_quiet(stride.to)
        and view.is_bare(stride.from)
    }) else continue

    checked += 1
    if view.stands_out(first_print(stride), stride.from + side_of(stride) * 0.5, family) {
      seen += 1
    }
  }

  expect checked >= 5 and seen > checked / 2
}

test "the fog is paler where it lies thicker" {
  set_time_limit(5m)
  var view = Viewing()
  for _ in 0..4 {
    view.tab.press("-")
    view.twin.obey(:zoom(1 / 1.5))
  }

  view.pass(9s)
  places = List
    .filled_by(800, k => vec2(F32(k % 40) * 5.5 + 10, F32(k / 40) * 6.5 + 15))
    .filter(at => view.shows(at) and view.is_quiet(at) and view.is_open(at))
    .sorted_by(at => view.twin.field.fog.thickness_at(spot.Spot.from_meters(at)))
  (thin, thick) = (places[..30], places[places.size - 30..])
  expect thick.sum(at => view.color_at(at).r) > thin.sum(at => view.color_at(at).r) + 30 * 10
}
