// A timed hunt, in which the viewer wins feathers by surprising lost birds.
import shading { Vec2 }
import ../rules/family { Family }
import ./field { steps_per_second }

const steps_per_hunt = 120 * steps_per_second

// Names one bird of the field.
pub data Tag { family: Size, rank: Size }

// What came of a pounce. `won` has the place of each bird that gave a feather.
pub data Pounce { landed: Size, flushed: Size, won: List<Vec2> }

// A hunt that has run out of steps is over. `plucked` has the birds that have given a feather, and
// `sprung_on` is how the families were when the fox last left the ground in this hunt.
pub type Hunt {
  pub readonly steps_left: Size = steps_per_hunt,
  pub readonly plucked: Set<Tag> = Set(),
  pub readonly sprung_on: List<Family> = [],
  pub readonly pounces: List<Pounce> = [],
}

pub fn Hunt.new() -> Hunt {
  claim result.steps_left == 120 * 60 and result.plucked.is_empty() and result.sprung_on.is_empty()

  Hunt {}
}

pub fn Hunt.is_on(self) -> Bool { @steps_left > 0 }

pub fn Hunt.feathers(self) -> Size { @plucked.size }

// Whether the bird was among these families, and had had no news of the fox for ten seconds.
pub spec fn knew_of_no_fox(families: [Family], tag: Tag) -> Bool {
  families.get(tag.family) is some(covey)
    and covey.birds.get(tag.rank) is some(member)
    and not (member.fox is some(clue) and covey.now - clue.when <= 100)
}

spec fn is_flushed_while_lost(before: [Family], after: [Family], tag: Tag) -> Bool {
  before.get(tag.family) is some(covey)
    and covey.home is none
    and covey.birds.get(tag.rank) is some(member)
    and not member.is_flying()
    and after[tag.family].birds[tag.rank].is_flying()
}

// Call this as the fox leaves the ground.
pub fn Hunt.spring(edit self, families: [Family]) { @sprung_on = families }

// Call this as the fox lands, with the families as they were before and after it flushed them.
pub fn Hunt.land(edit self, before: [Family], after: [Family], step: Size) {
  require @is_on() and after.size == before.size
  require every id, covey in before { after[id].birds.size == covey.birds.size }
  claim @steps_left == old @steps_left and @sprung_on == old @sprung_on
  claim every tag: Tag {
    @plucked.has(tag)
      == ((old @plucked).has(tag)
        or (knew_of_no_fox(@sprung_on, tag) and is_flushed_while_lost(before, after, tag)))
  }

  // The feathers that it reports are just those that it adds, so none is a bird's second.
  claim @pounces.last() is some(latest) and @feathers() == old @feathers() + latest.won.size

  var flushed = 0, won = List<Vec2>()
  for id, covey in before {
    for rank, member in covey.birds {
      if member.is_flying() or not after[id].birds[rank].is_flying() { continue }
      flushed += 1
      tag = Tag { family: id, rank }
      if @was_unwary(tag) and covey.home is none and not @plucked.has(tag) {
        @plucked.add(tag)
        won.push(member.at.meters())
      }
    }
  }

  @pounces.push(Pounce { landed: step, flushed, won })
}

// A leap that began before the hunt did has surprised no bird.
fn Hunt.was_unwary(self, tag: Tag) -> Bool {
  covey = @sprung_on.get(tag.family) else return false
  covey.birds[tag.rank].known_fox(covey.now) is none
}

// Call this at the end of each of the field's steps.
pub fn Hunt.count_down(edit self) {
  if @is_on() { @steps_left -= 1 }
}
