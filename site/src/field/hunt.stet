// A timed hunt, in which the viewer has the fox to themselves.
import ./field { steps_per_second }

const steps_per_hunt = 120 * steps_per_second

// A hunt that has run out of steps is over.
pub type Hunt { pub readonly steps_left: Size = steps_per_hunt }

pub fn Hunt.new() -> Hunt { Hunt {} }

pub fn Hunt.is_on(self) -> Bool { @steps_left > 0 }

// Call this at the end of each of the field's steps.
pub fn Hunt.count_down(edit self) {
  if @is_on() { @steps_left -= 1 }
}
