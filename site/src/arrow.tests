import ./field/lead { beside_fox, fox_spot, lost_at, meadow_of }

const phone: Vec2 = vec2(400, 800)

// The arrow to the one bird that's near, in a view that has the fox in its middle.
fn arrow_to(right: Int, down: Int, pixels_a_meter: F32 = 10) -> Arrow? {
  families = meadow_of([lost_at(beside_fox(right, down))], 12)
  size = phone / pixels_a_meter
  view = Camera2d { top_left: fox_spot.meters() - size / 2, size }
  Arrow(try lead.find(families, fox_spot, _ => false), fox_spot.meters(), view, phone)
}

test "a bird 30 m to the right and 40 m below has an arrow that way, which reads 50 m" {
  (zoom, offset) = each((F32(10), vec2(28.8, 38.4)), (F32(1), vec2(18, 24)))
  found = arrow_to(3000, 4000, pixels_a_meter: zoom) else panic("There's an arrow.")
  expect found.family == 0 and found.distance == "50 m" and (found.degrees - 143.13).abs() < 0.01
  expect (found.at - phone / 2 - offset).length() < 0.01
}

test "the arrow is turned from straight up, and its distance is to the nearest meter" {
  (right, down, degrees, distance) = each(
    (-2500, 0, -90, "25 m"),
    (0, -2600, 0, "26 m"),
    (1040, 0, 90, "10 m"),
    (1060, 0, 90, "11 m"),
  )

  found = arrow_to(right, down) else panic("There's an arrow.")
  expect found.degrees.round() == F32(degrees) and found.distance == distance
  expect arrow_to(990, 0) is none
}

test "the arrow stays in the window, even if the fox is outside it" {
  view = Camera2d { top_left: vec2(100, 40), size: vec2(40, 80) }
  fox = vec2(each(F32(1), F32(100), F32(140), F32(239)), each(F32(1), F32(40), F32(120), F32(159)))
  at = Arrow(Lead { family: 0, at: fox_spot }, fox, view, phone).at
  expect 22 <= at.x <= 378 and 30 <= at.y <= 770
}

fn run(edit scene: World, steps: Size) {
  for _ in 0..steps { scene.step() }
}

fn searching(scene: World) -> Size { 240 - scene.status().together }

// Each lost bird, with its family's number.
fn lost_birds(scene: World) -> List<(Size, Bird)> {
  scene.field.figures.filter_map(figure => {
    covey = scene.field.flock.families[figure.family]
    if covey.home is none { (figure.family, covey.birds[figure.rank]) } else { none }
  })
}

fn gap(at: Spot, scene: World) -> F32 { (at.meters() - scene.field.fox.at()).length() }

// The ticket's rule, to within the centimeter that the fox's place is rounded to. Returns whether
// there's an arrow.
fn expect_ticket(scene: World) -> ignorable Bool {
  lost = lost_birds(scene)
  nearest = lost.map(((_, member)) => gap(member.at, scene)).min() else 0
  if lead_of(scene) is some(found) {
    expect searching(scene) <= 20 and nearest > 9.99 and gap(found.at, scene) < nearest + 0.02
    expect lost.any(((family, member)) => family == found.family and member.at == found.at)
    return true
  }

  expect searching(scene) > 20 or nearest < 10.01
  false
}

// Birds are slow to meet beside the fox, so it often has one within 10 m. This sends it well away.
fn lead_to_corner(edit scene: World) {
  scene.obey(:hold(vec2(0, 0)))
  run(edit scene, 30 * 60)
  scene.obey(:call_off)
}

test "the arrow comes with the 20th family, keeps up, and goes after another flush" {
  set_time_limit(5m)
  var scene = World()
  run(edit scene, 10 * 60)
  scene.obey(:flush)
  lead_to_corner(edit scene)
  while searching(scene) > 20 {
    expect lead_of(scene) is none
    scene.obey(:call_off)
    scene.step()
  }

  // The fox stands, then goes back to its own hunting, and then is led.
  var shown_wild = 0, shown_led = 0
  expect expect_ticket(scene)
  for step in 0..20 * 60 {
    if step == 18 * 60 { scene.obey(:hold(vec2(0.9, 0.2))) }
    scene.step()
    if not expect_ticket(scene) { continue }
    if scene.field.is_fox_wild() { shown_wild += 1 } else if step > 18 * 60 { shown_led += 1 }
  }

  expect shown_wild > 100 and shown_led > 100 and lead_of(scene) is not none
  scene.obey(:follow_quail)
  expect lead_of(scene) is none
  scene.obey(:follow_fox)
  expect expect_ticket(scene)

  scene.obey(:flush)
  while searching(scene) <= 20 {
    scene.step()
    expect_ticket(scene)
  }

  expect lead_of(scene) is none
}

test "after a pounce in a calm field, the arrow shows only while that whole family is 10 m off" {
  set_time_limit(5m)
  var scene = World()
  lead_to_corner(edit scene)
  while searching(scene) > 0 {
    scene.obey(:call_off)
    run(edit scene, 60)
  }

  expect lead_of(scene) is none
  prey = scene.field.figures.min_by(figure => (figure.after.at - scene.field.fox.at()).length())
  roost = copy (prey else panic("There are birds."))
  view = scene.camera.view()
  scene.obey(:tap((roost.after.at - view.top_left) / view.size))
  while searching(scene) == 0 { scene.step() }
  expect searching(scene) == 1 and lead_of(scene) is none

  // The fox backs off along the meadow's edge, since no bird would call beside it.
  var shown = 0, arrived = 0
  for step in 0..300 * 60 {
    if searching(scene) == 0 { break }
    if expect_ticket(scene) { shown += 1 } else { arrived += 1 }
    expect (lead_of(scene)?.family else roost.family) == roost.family
    scene.obey(if 5 * 60 < step < 15 * 60 { :hold(vec2(1, 0)) } else { :call_off })
    scene.step()
  }

  expect shown > 60 and arrived > 60 and searching(scene) == 0 and lead_of(scene) is none
}

// Whether a call was made so near that its patch might reach a place.
fn is_near_call(at: Spot, scene: World, reach: F32) -> Bool {
  scene.field.calls.any(call => (call.at - at.meters()).length() < reach)
}

test "late in a hunt, the arrow leads to callers, and takes no notice of birds under the fog" {
  set_time_limit(5m)
  var scene = World(), shown = 0, past_hidden = 0, withheld = 0
  scene.obey(:start_hunt)
  if each(false, true) { lead_to_corner(edit scene) }
  while scene.field.is_hunt_on() {
    found = lead_of(scene)
    if searching(scene) > 20 {
      expect found is none
    } else {
      lost = lost_birds(scene).map(((_, member)) => member)
      plain = lost.filter(member => {
        has_called = member.act == :keep_still and 5 <= scene.field.tick() - member.called_at <= 20
        member.is_flying() or (has_called and is_near_call(member.at, scene, 0.5))
      })

      if found is some(target) {
        expect lost.any(
          member => member.at == target.at
            and (member.is_flying() or is_near_call(member.at, scene, 6))
        )
        expect plain.all(member => gap(member.at, scene) > gap(target.at, scene) - 0.02)
        shown += 1
        if lost.any(member => gap(member.at, scene) < gap(target.at, scene) - 5) {
          past_hidden += 1
        }
      } else {
        is_there = lost.any(member => {
          gap(member.at, scene) < 10.01
            and (member.is_flying() or is_near_call(member.at, scene, 6))
        })

        expect plain.is_empty() or is_there
        if not lost.is_empty() { withheld += 1 }
      }
    }

    run(edit scene, 5)
  }

  expect shown > 50 and past_hidden > 20 and withheld > 0

  // Once it's over, every lost bird counts again.
  expect_ticket(scene)
}
