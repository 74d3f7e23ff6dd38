import random
import ./world { World }

type Screen { fingers: Fingers, world: World }

type Touch = press | move | lift | cancel

// One finger does something at a random place, and then two frames pass.
fn Screen.touch(edit self, touch: Touch, id: Int, edit dice: random.Rng) {
  (x, y) = (dice.float() * 800.0, dice.float() * 500.0)
  event = PointerEvent { id, x, y, width: 800.0, height: 500.0, touch: true }
  inputs = match touch {
    :press => @fingers.press(event)
    :move => @fingers.move(event)
    :lift => @fingers.lift(event)
    :cancel => @fingers.cancel(event)
  }

  for input in inputs { @world.obey(input) }
  for _ in 0..2 { @world.step() }
}

test "once a second finger is down, the fox stands until a fresh press" {
  var screen = Screen { fingers: Fingers(), world: World() }, dice = random.new(each(0..12))
  var down = List.filled_by(2 + dice.below(2), id => id)
  for id in down { screen.touch(:press, id, edit dice) }
  while not down.is_empty() {
    expect screen.world.field.fox.plan == :stand
    which = dice.below(down.size)
    match dice.below(8) {
      0 => screen.touch(:lift, down.remove(which), edit dice)
      1 => screen.touch(:cancel, down.remove(which), edit dice)
      else => screen.touch(:move, down[which], edit dice)
    }
  }

  expect screen.world.field.fox.plan == :stand
  screen.touch(:press, 9, edit dice)
  first = copy screen.world.field.fox.plan
  screen.touch(:move, 9, edit dice)
  :walk(from, _) = first else panic("A press leads the fox.")
  expect screen.world.field.fox.plan is :walk(to, _) and (to - from).length() > 1
}

// The browser cancels a touch that turns out to be its own, such as a swipe in from the edge.
test "a touch that's canceled sends the fox nowhere" {
  var screen = Screen { fingers: Fingers(), world: World() }, dice = random.new(1)
  screen.touch(:press, 1, edit dice)
  screen.touch(:cancel, 1, edit dice)
  expect screen.world.field.fox.plan == :stand
}
