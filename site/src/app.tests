// The page from end to end. Each subject's own tests are beside its code.
import shading { Vec2 }
import test_tabs { wait }
import ./testing/reading { is_low, panel, report, score_card }
import ./testing/viewing { Viewing, page_in_hunt }

with test_tabs

// A fox's length short of the nearest bird that has just called, and wears no mark of alarm.
fn short_of_caller(view: Viewing) -> Vec2? {
  (meadow, from) = (view.twin.field, view.twin.field.fox.at())
  bird = try meadow.flock.families
    .flat_map(covey => covey.birds)
    .filter(member => {
      5 <= meadow.tick() - member.called_at <= 20 and member.known_fox(meadow.tick()) is none
    })
    .map(member => member.at.meters())
    .min_by(at => (at - from).length())

  bird - (bird - from).normalize_or_zero() * 3
}

test "a first hunt goes as README.md says" {
  set_time_limit(10m)
  var view = page_in_hunt(after: 5s)
  view.skip(500ms)
  expect score_card(view) == ["2:00", "0 feathers"]
  view.press("c", :lie_low_or_get_up)
  view.skip(15s)
  expect is_low(view) and score_card(view)[0] == "1:45"

  view.tap(short_of_caller(view) else panic("No bird has called."))
  while report(view).is_empty() { view.skip(500ms) }
  expect report(view) == ["3 flushed, 2 feathers"]

  wait(105s)
  expect panel(view)
    == ["2 feathers", "There was no best to beat, so this hunt sets it.", "Best so far: 2 feathers"]
}
