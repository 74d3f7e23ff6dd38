// The arrow, as it's seen on the page.
import math { tau }
import shading { Vec2, vec2 }
import test_tabs { BoundingBox, css, role }
import ./field/poses { Figure }
import ./scene/light
import ./testing/playing { searching }
import ./testing/viewing { Viewing, window_size }

with test_tabs

fn words(view: Viewing) -> List<Text> { view.tab.texts(css(".arrow")) }

fn way_to(figure: Figure, view: Viewing) -> Vec2 { figure.after.at - view.twin.field.fox.at() }

fn nearest_lost(view: Viewing) -> Figure {
  meadow = view.twin.field
  meadow.figures
      .filter(figure => meadow.flock.families[figure.family].home is none)
      .min_by(figure => way_to(figure, view).length())
    else panic("No bird is lost.")
}

fn middle(box: BoundingBox) -> Vec2 {
  vec2(F32(box.x + box.width / 2.0), F32(box.y + box.height / 2.0))
}

// The number that follows these words in an element's style.
fn styled(view: Viewing, target: Str, words: Str, unit: Str) -> F32 {
  style = view.tab.attribute(css(target), "style") else ""
  (_, some(rest)) = style.cut_text(words) else panic("It's styled as {style}.")
  F32(rest.cut_text(unit).0.to_float() else panic("It's styled as {style}."))
}

// The arrow is beside the fox, on the bird's side of it, and is turned that way. Its icon points
// up.
fn expect_arrow_to(bird: Figure, view: Viewing) {
  way = way_to(bird, view)
  expect words(view) == ["{way.length().round().to_int_clamped()} m"]
  expect styled(view, ".arrow", "oklch(0.76 0.17 ", ")") == F32(light.family_hue(bird.family))
  turn = shading.direction(styled(view, ".arrow svg", "rotate: ", "deg") / 360 * tau)
  expect vec2(0, -1).rotate(turn).dot(way.normalize_or_zero()) > 0.9999

  at = middle(view.tab.bounding_box(css(".arrow svg")))
  offset = at - view.pixel_of(view.twin.field.fox.at())
  expect 28 < offset.length() < 60
    and offset.normalize_or_zero().dot(way.normalize_or_zero()) > 0.999

  // Its words are on the side that's away from the fox.
  expect (middle(view.tab.bounding_box(css(".arrow span"))).y < at.y) == (way.y < 0)
}

// Runs the fox away from the lost birds that it has been keeping silent.
fn run_clear(edit view: Viewing) {
  view.hold(vec2(0.75, 0.75))
  view.skip(3s)
  while way_to(nearest_lost(view), view).length() < 20 { view.skip(500ms) }
  view.let_go()
}

test "late in a search an arrow shows the way, at any zoom, and a tap goes through it" {
  set_time_limit(10m)
  var view = Viewing()
  view.skip(80s)
  expect searching(view.twin) > 20 and words(view).is_empty()
  while searching(view.twin) > 20 { view.skip(1s) }
  run_clear(edit view)
  for _ in 0..4 {
    view.skip(250ms)
    expect_arrow_to(nearest_lost(view), view)
  }

  view.press("q", :follow_quail)
  view.skip(250ms)
  expect words(view).is_empty()
  view.press("escape", :follow_fox)
  view.skip(1s)
  expect_arrow_to(nearest_lost(view), view)

  height = view.tab.bounding_box(css(".arrow span")).height
  for _ in 0..5 { view.press("-", :zoom(1 / 1.5)) }
  view.skip(1s)

  expect view.twin.camera.view().size.x > 239
  expect_arrow_to(nearest_lost(view), view)
  expect view.tab.bounding_box(css(".arrow span")).height == height

  // A turned icon's box is wider by the sine and the cosine of its angle.
  heading = way_to(nearest_lost(view), view).normalize_or_zero().abs()
  icon = view.tab.bounding_box(css(".arrow svg"))
  expect (F32(icon.width) / (heading.x + heading.y) - 22).abs() < 0.1

  // The page's fox is where its twin is, so it too has pounced on the place under the arrow.
  place = view.twin.camera.place_under(middle(icon) / window_size)
  view.tap(place)
  view.pass_to_fox(2500ms)
  expect (view.twin.field.fox.at() - place).length() < 0.5 and view.shows_fox()

  view.press("f", :flush)
  view.skip(3s)
  expect searching(view.twin) > 20 and words(view).is_empty()
}

test "on a phone, the arrow and its words keep to the room that they're given" {
  set_time_limit(10m)
  var view = Viewing(has_touch: true)
  view.tab.resize(320, 568)
  view.tab.key_down("up")
  view.skip(12s)
  view.tab.key_up("up")
  for _ in 0..10 {
    view.skip(9s)
    view.tab.press("up")
  }

  // The fox is at the top of the meadow, and the bird is far enough off to need three digits.
  expect words(view).size == 1 and words(view)[0].size == "100 m".size
  for (width, height) in [(320, 568), (568, 320)] {
    view.tab.resize(width, height)

    view.skip(250ms)
    at = middle(view.tab.bounding_box(css(".arrow svg")))
    label = view.tab.bounding_box(css(".arrow span"))
    expect label.width <= 44.0
    expect at.y - 30 <= F32(label.y) and F32(label.y + label.height) <= at.y + 30
    expect 22 <= at.x <= F32(width - 22) and 30 <= at.y <= F32(height - 30)
  }

  view.tab.press("?")
  expect view.tab.has_text(role(:dialog), "an arrow beside the fox points to the nearest lost bird")
}

test "in a hunt, the page has no arrow for a bird under the fog, and has one when it calls" {
  set_time_limit(10m)
  var view = Viewing(), shown = 0, withheld = 0
  view.skip(250ms)
  view.press("h", :start_hunt)
  view.skip(80s)
  while searching(view.twin) > 20 { view.skip(1s) }
  run_clear(edit view)
  while view.twin.field.is_hunt_on() and (shown == 0 or withheld == 0) {
    bird = nearest_lost(view)
    meadow = copy view.twin.field
    member = meadow.flock.families[bird.family].birds[bird.rank]
    if view.is_quiet(bird.after.at) {
      expect words(view) != ["{way_to(bird, view).length().round().to_int_clamped()} m"]
      withheld += 1
    } else if 5 <= meadow.tick() - member.called_at <= 15 {
      expect_arrow_to(bird, view)
      shown += 1
    }

    view.skip(500ms)
  }

  expect shown > 0 and withheld > 0
}
