import shading { Rgb }
import test_tabs
import ../testing/viewing { page_in_hunt, until_forgotten }

with test_tabs

fn is_gold(color: Rgb) -> Bool { color.r > 225 and color.g > 170 and color.r > color.b + 50 }

test "a won feather rises golden over its bird's place, and then is gone" {
  set_time_limit(5m)
  var view = page_in_hunt(after: 10s)
  view.skip(until_forgotten)
  view.win_feather()
  view.pass(750ms)
  meadow = copy view.twin.field
  pounce = meadow.hunt?.pounces.last() else panic("It hasn't landed.")
  age = F32(meadow.steps - pounce.landed) / 60
  feather = prize(pounce.won[0], meadow.fox.at(), age)
  expect (feather.at - pounce.won[0]).length() < 2.5
  vanes =
    [F32(0.2), F32(-0.2)].map(side => feather.at + vec2(0, side).rotate(direction(feather.angle)))
  expect vanes.all(at => is_gold(view.color_at(at)))
  view.pass(2s)
  expect not vanes.any(at => is_gold(view.color_at(at)))
}
