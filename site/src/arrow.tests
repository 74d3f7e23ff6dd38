// The arrow: first its geometry, then which bird it picks in a World, and last how the page shows
// it.
import test_tabs { BoundingBox, css, role }
import ./field/lost_bird { beside_fox, fox_spot, lost_at, meadow_of }
import ./field/poses { Figure }
import ./rules/bird { Bird }
import ./scene/light
import ./testing/playing { point_of, run, searching, world_in_hunt }
import ./testing/viewing { Viewing, page_in_hunt, window_size }

const phone: Vec2 = vec2(400, 800)

// The arrow to the one bird that's near, in a view that has the fox in its middle.
fn arrow_to(right: Int, down: Int, pixels_a_meter: F32 = 10) -> Arrow? {
  families = meadow_of([lost_at(beside_fox(right, down))], 12)
  size = phone / pixels_a_meter
  view = Camera2d { top_left: fox_spot.meters() - size / 2, size }
  Arrow(try lost_bird.find(families, fox_spot, _ => false), fox_spot.meters(), view, phone)
}

test "a bird 30 m to the right and 40 m below has an arrow that way, which reads 50 m" {
  (zoom, offset) = each((F32(10), vec2(28.8, 38.4)), (F32(1), vec2(18, 24)))
  found = arrow_to(3000, 4000, pixels_a_meter: zoom) else panic("There's an arrow.")
  expect found.family == 0 and found.distance == "50 m" and (found.degrees - 143.13).abs() < 0.01
  expect (found.at - phone / 2 - offset).length() < 0.01
}

test "the arrow is turned from straight up, and its distance is to the nearest meter" {
  (right, down, degrees, distance) = each(
    (-2500, 0, -90, "25 m"),
    (0, -2600, 0, "26 m"),
    (1040, 0, 90, "10 m"),
    (1060, 0, 90, "11 m"),
  )

  found = arrow_to(right, down) else panic("There's an arrow.")
  expect found.degrees.round() == F32(degrees) and found.distance == distance
  expect arrow_to(990, 0) is none
}

test "the arrow stays in the window, even if the fox is outside it" {
  view = Camera2d { top_left: vec2(100, 40), size: vec2(40, 80) }
  fox = vec2(each(F32(1), F32(100), F32(140), F32(239)), each(F32(1), F32(40), F32(120), F32(159)))
  at = Arrow(LostBird { family: 0, at: fox_spot }, fox, view, phone).at
  expect 22 <= at.x <= 378 and 30 <= at.y <= 770
}

// Each lost bird, with its family's number.
fn lost_birds(world: World) -> List<(Size, Bird)> {
  world.field.figures.filter_map(figure => {
    covey = world.field.flock.families[figure.family]
    if covey.home is none { (figure.family, covey.birds[figure.rank]) } else { none }
  })
}

fn gap(at: Spot, world: World) -> F32 { (at.meters() - world.field.fox.at()).length() }

// While 20 families or fewer are searching, the arrow points to the nearest lost bird, unless
// that's less than 10 m off. This allows for the centimeter that the fox's place is rounded to, and
// returns whether there's an arrow.
fn expect_nearest_lost(world: World) -> ignorable Bool {
  lost = lost_birds(world)
  nearest = lost.map(((_, member)) => gap(member.at, world)).min() else 0
  if target_of(world) is some(found) {
    expect searching(world) <= 20 and nearest > 9.99 and gap(found.at, world) < nearest + 0.02
    expect lost.any(((family, member)) => family == found.family and member.at == found.at)
    return true
  }

  expect searching(world) > 20 or nearest < 10.01
  false
}

// Birds are slow to meet beside the fox, so it often has one within 10 m. This sends it well away.
fn lead_to_corner(edit world: World) {
  world.obey(:hold(vec2(0, 0)))
  run(edit world, 30s)
  world.obey(:call_off)
}

test "the arrow comes with the 20th family, keeps up, and goes after another flush" {
  set_time_limit(5m)
  var world = World()
  run(edit world, 10s)
  world.obey(:flush)
  lead_to_corner(edit world)
  while searching(world) > 20 {
    expect target_of(world) is none
    world.obey(:call_off)
    world.step()
  }

  // The fox stands, then goes back to its own hunting, and then is led.
  var shown_wild = 0, shown_led = 0
  expect expect_nearest_lost(world)
  for step in 0..20 * 60 {
    if step == 18 * 60 { world.obey(:hold(vec2(0.9, 0.2))) }
    world.step()
    if not expect_nearest_lost(world) { continue }
    if world.field.is_fox_wild() { shown_wild += 1 } else if step > 18 * 60 { shown_led += 1 }
  }

  expect shown_wild > 100 and shown_led > 100 and target_of(world) is not none
  world.obey(:follow_quail)
  expect target_of(world) is none
  world.obey(:follow_fox)
  expect expect_nearest_lost(world)

  world.obey(:flush)
  while searching(world) <= 20 {
    world.step()
    expect_nearest_lost(world)
  }

  expect target_of(world) is none
}

test "after a pounce in a calm field, the arrow shows only while that whole family is 10 m off" {
  set_time_limit(5m)
  var world = World()
  lead_to_corner(edit world)
  while searching(world) > 0 {
    world.obey(:call_off)
    run(edit world, 1s)
  }

  expect target_of(world) is none
  prey = world.field.figures.min_by(figure => (figure.after.at - world.field.fox.at()).length())
  roost = copy (prey else panic("There are birds."))
  world.obey(:tap(point_of(world, roost.after.at)))
  while searching(world) == 0 { world.step() }
  expect searching(world) == 1 and target_of(world) is none

  // The fox backs off along the meadow's edge, since no bird would call beside it.
  var shown = 0, arrived = 0
  for step in 0..300 * 60 {
    if searching(world) == 0 { break }
    if expect_nearest_lost(world) { shown += 1 } else { arrived += 1 }
    expect (target_of(world)?.family else roost.family) == roost.family
    world.obey(if 5 * 60 < step < 15 * 60 { :hold(vec2(1, 0)) } else { :call_off })
    world.step()
  }

  expect shown > 60 and arrived > 60 and searching(world) == 0 and target_of(world) is none
}

// Whether a call was made so near that its patch might reach a place.
fn is_near_call(at: Spot, world: World, reach: F32) -> Bool {
  world.field.calls.any(call => (call.at - at.meters()).length() < reach)
}

test "late in a hunt, the arrow points to callers, and takes no notice of birds under the fog" {
  set_time_limit(5m)
  var world = world_in_hunt(), shown = 0, past_hidden = 0, withheld = 0
  if each(false, true) { lead_to_corner(edit world) }
  while world.field.is_hunt_on() {
    found = target_of(world)
    if searching(world) > 20 {
      expect found is none
    } else {
      lost = lost_birds(world).map(((_, member)) => member)
      plain = lost.filter(member => {
        has_called = member.act == :keep_still and 5 <= world.field.tick() - member.called_at <= 20
        member.is_flying() or (has_called and is_near_call(member.at, world, 0.5))
      })

      if found is some(target) {
        expect lost.any(
          member => member.at == target.at
            and (member.is_flying() or is_near_call(member.at, world, 6))
        )
        expect plain.all(member => gap(member.at, world) > gap(target.at, world) - 0.02)
        shown += 1
        if lost.any(member => gap(member.at, world) < gap(target.at, world) - 5) {
          past_hidden += 1
        }
      } else {
        is_there = lost.any(member => {
          gap(member.at, world) < 10.01
            and (member.is_flying() or is_near_call(member.at, world, 6))
        })

        expect plain.is_empty() or is_there
        if not lost.is_empty() { withheld += 1 }
      }
    }

    for _ in 0..5 { world.step() }
  }

  expect shown > 50 and past_hidden > 20 and withheld > 0

  // Once it's over, every lost bird counts again.
  expect_nearest_lost(world)
}

fn words(view: Viewing) -> List<Text> { view.tab.texts(css(".arrow")) }

fn offset_to(figure: Figure, view: Viewing) -> Vec2 { figure.after.at - view.twin.field.fox.at() }

fn nearest_lost(view: Viewing) -> Figure {
  meadow = view.twin.field
  meadow.figures
      .filter(figure => meadow.flock.families[figure.family].home is none)
      .min_by(figure => offset_to(figure, view).length())
    else panic("No bird is lost.")
}

fn middle(box: BoundingBox) -> Vec2 {
  vec2(F32(box.x + box.width / 2.0), F32(box.y + box.height / 2.0))
}

// The number that follows these words in an element's style.
fn styled(view: Viewing, target: Str, words: Str, unit: Str) -> F32 {
  style = view.tab.attribute(css(target), "style") else ""
  (_, some(rest)) = style.cut_text(words) else panic("It's styled as {style}.")
  F32(rest.cut_text(unit).0.to_float() else panic("It's styled as {style}."))
}

// The arrow is beside the fox, on the bird's side of it, and is turned that offset. Its icon points
// up.
fn expect_arrow_to(bird: Figure, view: Viewing) {
  offset = offset_to(bird, view)
  expect words(view) == ["{offset.length().round().to_int_clamped()} m"]
  expect styled(view, ".arrow", "oklch(0.76 0.17 ", ")") == F32(light.family_oklch(bird.family).hue)
  turn = shading.direction(styled(view, ".arrow svg", "rotate: ", "deg") / 360 * tau)
  expect vec2(0, -1).rotate(turn).dot(offset.normalize_or_zero()) > 0.9999

  at = middle(view.tab.bounding_box(css(".arrow svg")))
  from_fox = at - view.pixel_of(view.twin.field.fox.at())
  expect 28 < from_fox.length() < 60
    and from_fox.normalize_or_zero().dot(offset.normalize_or_zero()) > 0.999

  // Its words are on the side that's away from the fox.
  expect (middle(view.tab.bounding_box(css(".arrow span"))).y < at.y) == (offset.y < 0)
}

// Runs the fox away from the lost birds that it has been keeping silent.
fn run_clear(edit view: Viewing) {
  view.hold(vec2(0.75, 0.75))
  view.skip(3s)
  while offset_to(nearest_lost(view), view).length() < 20 { view.skip(500ms) }
  view.let_go()
}

test "late in a search an arrow shows the way, at any zoom, and a tap goes through it"
    with test_tabs {
  set_time_limit(10m)
  var view = Viewing()
  view.skip(80s)
  expect searching(view.twin) > 20 and words(view).is_empty()
  while searching(view.twin) > 20 { view.skip(1s) }
  run_clear(edit view)
  for _ in 0..4 {
    view.skip(250ms)
    expect_arrow_to(nearest_lost(view), view)
  }

  view.press("q", :follow_quail)
  view.skip(250ms)
  expect words(view).is_empty()
  view.press("escape", :follow_fox)
  view.skip(1s)
  expect_arrow_to(nearest_lost(view), view)

  height = view.tab.bounding_box(css(".arrow span")).height
  for _ in 0..5 { view.press("-", :zoom(1 / 1.5)) }
  view.skip(1s)

  expect view.twin.camera.view().size.x > 239
  expect_arrow_to(nearest_lost(view), view)
  expect view.tab.bounding_box(css(".arrow span")).height == height

  // A turned icon's box is wider by the sine and the cosine of its angle.
  heading = offset_to(nearest_lost(view), view).normalize_or_zero().abs()
  icon = view.tab.bounding_box(css(".arrow svg"))
  expect (F32(icon.width) / (heading.x + heading.y) - 22).abs() < 0.1

  // The page's fox is where its twin is, so it too has pounced on the place under the arrow.
  place = view.twin.camera.place_under(middle(icon) / window_size)
  view.tap(place)
  view.pass_to_fox(2500ms)
  expect (view.twin.field.fox.at() - place).length() < 0.5 and view.shows_fox()

  view.press("f", :flush)
  view.skip(3s)
  expect searching(view.twin) > 20 and words(view).is_empty()
}

test "on a phone, the arrow and its words keep to the room that they're given" with test_tabs {
  set_time_limit(10m)
  var view = Viewing(has_touch: true)
  view.tab.resize(320, 568)
  view.tab.key_down("up")
  view.skip(12s)
  view.tab.key_up("up")
  for _ in 0..10 {
    view.skip(9s)
    view.tab.press("up")
  }

  // The fox is at the top of the meadow, and the bird is far enough off to need three digits.
  expect words(view).size == 1 and words(view)[0].size == "100 m".size
  for (width, height) in [(320, 568), (568, 320)] {
    view.tab.resize(width, height)

    view.skip(250ms)
    at = middle(view.tab.bounding_box(css(".arrow svg")))
    label = view.tab.bounding_box(css(".arrow span"))
    expect label.width <= 44.0
    expect at.y - 30 <= F32(label.y) and F32(label.y + label.height) <= at.y + 30
    expect 22 <= at.x <= F32(width - 22) and 30 <= at.y <= F32(height - 30)
  }

  view.tab.press("?")
  expect view.tab.has_text(role(:dialog), "an arrow beside the fox points to the nearest lost bird")
}

test "in a hunt, the page has no arrow for a bird under the fog, and has one when it calls"
    with test_tabs {
  set_time_limit(10m)
  var view = page_in_hunt(after: 250ms), shown = 0, withheld = 0
  view.skip(80s)
  while searching(view.twin) > 20 { view.skip(1s) }
  run_clear(edit view)
  while view.twin.field.is_hunt_on() and (shown == 0 or withheld == 0) {
    bird = nearest_lost(view)
    meadow = copy view.twin.field
    member = meadow.flock.families[bird.family].birds[bird.rank]
    if view.is_quiet(bird.after.at) {
      expect words(view) != ["{offset_to(bird, view).length().round().to_int_clamped()} m"]
      withheld += 1
    } else if 5 <= meadow.tick() - member.called_at <= 15 {
      expect_arrow_to(bird, view)
      shown += 1
    }

    view.skip(500ms)
  }

  expect shown > 0 and withheld > 0
}
