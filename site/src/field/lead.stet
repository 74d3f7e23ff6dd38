// The way to the last lost birds: which one the fox's arrow points to, if any.
import ../rules/bird { Bird }
import ../rules/family { Family }
import ../rules/spot { Spot, meter }

const most_searching = 20

// The viewer has arrived once a lost bird is nearer than this.
const arrival = 10 * meter

// A lost bird's family, and where the bird is.
pub data Lead { family: Size, at: Spot }

// Birds that the picture mustn't give away are passed over altogether. If one could put the arrow
// out by being the nearest, that would give it away too.
pub fn find(families: [Family], fox: Spot, is_hidden: pure fn(Bird) -> Bool) -> Lead? {
  if families.count(covey => covey.home is none) > most_searching { return none }
  nearest = try lost_birds(families, is_hidden).min_by(lost => fox.distance_squared(lost.at))
  if fox.distance_squared(nearest.at) < arrival * arrival { none } else { nearest }
}

fn lost_birds(families: [Family], is_hidden: pure fn(Bird) -> Bool) -> List<Lead> {
  var lost = List<Lead>()
  for id, covey in families {
    if covey.home is not none { continue }
    for member in covey.birds {
      if not is_hidden(member) { lost.push(Lead { family: id, at: member.at }) }
    }
  }

  lost
}
