import shading { Camera2d }
import ../rules/spot { meadow_meters }
import ../testing/playing { world_in_hunt }

fn whole_meadow(world: World) -> Light {
  Light(world.field.time(), Camera2d { top_left: Vec2.zero(), size: meadow_meters }, 0.05)
}

// Whether any of a bird shows through a fog that hides this much.
fn leaves_a_sign(quail: Quail, hidden: F32, lighting: Light) -> Bool {
  List
    .filled_by(25, k => vec2(F32(k % 5) - 2, F32(k / 5) - 2) * 0.3)
    .any(offset => quail.through_fog(offset, hidden, lighting) != transparent)
}

test "in a hunt, and only then, a bird on the ground adds nothing to uncleared fog" {
  set_time_limit(2m)
  var world = world_in_hunt(), just_landed = 0, alarmed = 0
  for _ in 0..16 {
    for _ in 0..25 { world.step() }
    lighting = whole_meadow(world)
    birds = world.field.flock.families.flat_map(covey => covey.birds)
    drawn = in_view(world, :ground, lighting) + in_view(world, :air, lighting)
    expect drawn.size == birds.size
    for quail in drawn {
      number = quail.phase.to_int_clamped()
      member = world.field.flock.families[number / 8].birds[number % 8]
      knows = member.fox is some(clue) and world.field.tick() - clue.when <= 100
      expect leaves_a_sign(quail, 0.87, lighting) == member.is_flying()
      expect leaves_a_sign(quail, 0, lighting)
      expect quail.is_alarmed == (knows and not member.is_flying())
      if member.landed_at == world.field.tick() { just_landed += 1 }
      if quail.is_alarmed { alarmed += 1 }
    }
  }

  expect just_landed > 10 and alarmed > 10
  world.obey(:give_up)
  for quail in in_view(world, :ground, whole_meadow(world)) {
    expect leaves_a_sign(quail, 0.87, whole_meadow(world)) and not quail.is_alarmed
  }
}
