// The best hunt so far.
import json { Json }
import ./field/flock { family_count }
import ./rules/family

// Each bird gives at most one, so a saved number that's outside this range has been damaged.
pub type Feathers = Int where 0 <= it <= family_count * family.largest

pub data Best { feathers: Feathers? = none }
pub Best is Json

pub type Standing = first | beat(former: Feathers) | tied | fell_short

// How a hunt that ran its full time compares with those before it.
pub data Verdict { feathers: Feathers, best: Feathers, standing: Standing }

pub fn Best.enter(edit self, feathers: Feathers) -> Verdict {
  claim result.feathers == feathers and @feathers == result.best
  claim if old @feathers is some(former) {
    result.best == max(former, feathers)
      and (result.standing == :beat(former)) == (feathers > former)
  } else {
    result.best == feathers and result.standing == :first
  }

  standing: Standing = match @feathers {
    none => :first
    some(former) if feathers > former => :beat(former)
    some(former) => if feathers == former { :tied } else { :fell_short }
  }

  best = max(@feathers else feathers, feathers)
  @feathers = best
  Verdict { feathers, best, standing }
}

pub fn Standing.words(self) -> Text {
  match self {
    :first => "There was no best to beat, so this hunt sets it."
    :beat(former) => "A new best! It beats {former}."
    :tied => "That equals your best, but doesn't beat it."
    :fell_short => "That doesn't beat your best."
  }
}

test "only more feathers make a new best" {
  var best = Best {}
  expect best.enter(3) == Verdict { feathers: 3, best: 3, standing: :first }
  expect best.enter(5) == Verdict { feathers: 5, best: 5, standing: :beat(3) }
  expect best.enter(5) == Verdict { feathers: 5, best: 5, standing: :tied }
  expect best.enter(0) == Verdict { feathers: 0, best: 5, standing: :fell_short }
}

test "what isn't a number of feathers can't be read as one" {
  expect json.try_decode<Best>(`{"feathers":5}`) == Best { feathers: 5 }
  damage = each("-1", "2.5", "1921", "99999999999999999999", `"5"`, "[")
  expect json.try_decode<Best>(`{"feathers":` + damage + "}") is none
}
