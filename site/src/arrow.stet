// The arrow beside the fox, which points the way to the last lost birds.
import ./field/field { Field }
import ./field/lead { Lead }
import ./rules/bird { Bird }
import ./rules/spot { Spot }
import ./scene/rings
import ./world { World }

fn lead_of(scene: World) -> Lead? {
  if scene.followed_figure() is not none { return none }
  meadow = scene.field
  lead.find(
    meadow.flock.families,
    Spot.from_meters(meadow.fox.at()),
    member => is_hidden(member, meadow),
  )
}

// A hunt must never give away a bird on the ground where no call has cleared the fog.
fn is_hidden(member: Bird, meadow: Field) -> Bool {
  meadow.is_hunt_on()
    and not member.is_flying()
    and not rings.have_cleared(meadow.calls, member.at.meters(), meadow.time())
}
