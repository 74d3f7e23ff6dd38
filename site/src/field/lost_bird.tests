import ../rules/fog { Fog }
import ../rules/senses { Prowler }

pub const fox_spot = Spot { x: 120 * meter, y: 80 * meter }

// The place that's this many centimeters to the right of the fox, and below it.
pub fn beside_fox(right: Int, down: Int) -> Spot {
  Spot.nearest(fox_spot.x + right, fox_spot.y + down)
}

const far_off = Spot { x: 0, y: 0 }

pub fn at_roost(at: Spot) -> Family { Family(4, at, 1) }

// A family whose youngest has just landed here, while the rest are far off.
pub fn lost_at(at: Spot) -> Family {
  var covey = at_roost(far_off)
  covey.flush(3, at)
  mist = Fog()
  while covey.birds[3].is_flying() { covey.step(mist, Prowler { at: far_off }) }
  covey
}

// These families, and then enough far ones to make 240, of which so many are searching.
pub fn meadow_of(near: [Family], searching: Size) -> List<Family> {
  more = searching - near.count(covey => covey.home is none)
  near
    + List.filled(more, lost_at(Spot { x: 0, y: 50 * meter }))
    + List.filled(240 - near.size - more, at_roost(far_off))
}

fn found_in(families: [Family]) -> LostBird? { find(families, fox_spot, _ => false) }

test "a bird is found while 20 families are searching, but not 21, and not when none is" {
  near = [lost_at(beside_fox(3500, 0))]
  expect found_in(meadow_of(near, 21)) is none
  expect found_in(meadow_of(near, each(20, 1))) == LostBird { family: 0, at: beside_fox(3500, 0) }
  expect found_in(meadow_of([], 0)) is none
}

test "the arrow passes over a family at roost, and turns to the next bird at a reunion" {
  (left, above) = (beside_fox(-2500, 0), beside_fox(0, -2600))
  var families = meadow_of([at_roost(beside_fox(1200, 0)), lost_at(above), lost_at(left)], 5)
  expect found_in(families) == LostBird { family: 2, at: left }
  families[2] = at_roost(left)
  expect found_in(families) == LostBird { family: 1, at: above }
}

test "a lost bird that's less than 10 m away leaves no arrow, even to another" {
  gap = each(0, 990, 999, 1000)
  families = meadow_of([lost_at(beside_fox(4000, 0)), lost_at(beside_fox(0, gap))], 5)
  expect found_in(families)?.family == if gap == 1000 { some(1) } else { none }
}

test "a family at roost beside the fox doesn't count as arriving" {
  families = meadow_of([at_roost(beside_fox(300, 0)), lost_at(beside_fox(4000, 0))], 5)
  expect found_in(families)?.family == 1
}

test "a bird in the air is lost too, and either of two that are equally near will do" {
  var flying = lost_at(beside_fox(-2000, 0))
  flying.flush(3, far_off)
  expect found_in([lost_at(beside_fox(2001, 0)), flying])?.family == 1
  expect found_in([lost_at(beside_fox(2000, 0)), flying]) is not none
}

test "a hidden bird neither draws the arrow nor puts it out, however near it is" {
  (hidden, shown) = (beside_fox(each(500, 2000, 9000), 0), beside_fox(0, 3000))
  families = meadow_of([lost_at(hidden), lost_at(shown)], 5)
  expect find(families, fox_spot, member => member.at != shown) == LostBird { family: 1, at: shown }
  expect find(families, fox_spot, _ => true) is none
}
