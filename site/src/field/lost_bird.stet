// Which of the last lost birds the fox's arrow points to, if any.
import ../rules/bird { Bird }
import ../rules/family { Family }
import ../rules/spot { Spot, meter }

const most_searching = 20

// The viewer has arrived once a lost bird is nearer than this.
const arrival = 10 * meter

// A lost bird's family, and where the bird is.
pub data LostBird { family: Size, at: Spot }

// A bird of that family is at that place and isn't hidden, and the family is still searching.
pub spec fn is_lost(found: LostBird, families: [Family], is_hidden: pure fn(Bird) -> Bool) -> Bool {
  families.get(found.family) is some(covey)
    and covey.home is none
    and any member in covey.birds { member.at == found.at and not is_hidden(member) }
}

// Birds that the picture mustn't give away are passed over altogether. If one could put the arrow
// out by being the nearest, that would give it away too.
pub fn find(families: [Family], fox: Spot, is_hidden: pure fn(Bird) -> Bool) -> LostBird? {
  spec are_few = families.count(covey => covey.home is none) <= 20

  // It's the nearest lost bird that isn't hidden, and is at least 10 m off.
  claim if result is some(found) {
    are_few
      and is_lost(found, families, is_hidden)
      and fox.distance_squared(found.at) >= 1000 * 1000
      and every covey in families {
        every member in covey.birds {
          if covey.home is none and not is_hidden(member) {
            fox.distance_squared(found.at) <= fox.distance_squared(member.at)
          }
        }
      }
  }

  // While few are searching, there's only none if no such bird is lost, or one is within 10 m.
  claim if result is none and are_few {
    (every covey in families {
      covey.home is not none or every member in covey.birds { is_hidden(member) }
    })
      or any covey in families {
        covey.home is none and any member in covey.birds {
          not is_hidden(member) and fox.distance_squared(member.at) < 1000 * 1000
        }
      }
  }

  if families.count(covey => covey.home is none) > most_searching { return none }
  nearest = try lost_birds(families, is_hidden).min_by(lost => fox.distance_squared(lost.at))
  if fox.distance_squared(nearest.at) < arrival * arrival { none } else { nearest }
}

fn lost_birds(families: [Family], is_hidden: pure fn(Bird) -> Bool) -> List<LostBird> {
  claim every found in result { is_lost(found, families, is_hidden) }
  claim every id, covey in families { are_listed(id, covey, is_hidden, result) }

  var lost = List<LostBird>()
  for id, covey in families {
    if covey.home is not none { continue }
    lost += covey.birds
      .filter(member => not is_hidden(member))
      .map(member => LostBird { family: id, at: member.at })
  }

  lost
}

spec fn are_listed(
  id: Size,
  covey: Family,
  is_hidden: pure fn(Bird) -> Bool,
  lost: [LostBird],
) -> Bool {
  covey.home is not none or every member in covey.birds {
    is_hidden(member) or lost.has(LostBird { family: id, at: member.at })
  }
}
