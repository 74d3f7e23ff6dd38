// One quail, and all that it knows.
import ./spot { Spot, meter }

// The rules count time in ticks.
pub const second = 10

// Birds that stand this close count each other as present.
pub const huddle = 250

pub type Sense = seen | heard

// The last news of a relative or of the fox: where it was, when, and how the bird could tell.
pub data Clue { at: Spot, when: Int, sense: Sense }

pub data Flight { from: Spot, to: Spot, took_off: Int, lands: Int }

pub type Act = keep_still | walk | call | answer | fly(Flight)

// `rank` is the bird's place in its family, where 0 is the eldest. `clues` has one entry for each
// rank, so a relative that's heard twice is still only one relative. `quirk` seeds the bird's luck,
// and `nest` is where its family began.
pub data Bird {
  rank: Size,
  quirk: Int,
  nest: Spot,
  at: Spot,
  clues: List<Clue>,
  fox: Clue? = none,
  act: Act = :keep_still,
  called_at: Int = -60 * second,
  landed_at: Int = -60 * second,
}

pub fn Bird.is_flying(self) -> Bool { @act is :fly(_) }

pub fn Bird.is_calling(self) -> Bool { @act is :call | :answer }

pub fn Clue.is_in_sight(self, now: Int) -> Bool { @sense == :seen and @when == now }

// Whether the bird sees, at this very tick, that the relative is beside it.
pub fn Bird.counts_present(self, relative: Clue, now: Int) -> Bool {
  relative.is_in_sight(now) and @at.is_within(huddle, relative.at)
}

// How many of the family the bird counts, including itself.
pub fn Bird.head_count(self, now: Int) -> Size { @clues.count(clue => @counts_present(clue, now)) }

const fox_memory = 10 * second

// Where the bird believes the fox to be, unless it has had time to forget.
pub fn Bird.known_fox(self, now: Int) -> Spot? {
  // Only its age decides whether news is kept, so a near fox is never forgotten before a far one.
  claim if @fox is some(clue) and now - clue.when <= 100 {
    result == clue.at
  } else {
    result is none
  }

  clue = try @fox
  if now - clue.when <= fox_memory { clue.at } else { none }
}

test "a relative that's only heard, or was seen earlier, or is seen far off, isn't counted" {
  (here, there) = (Spot { x: 0, y: 0 }, Spot { x: 3 * meter, y: 0 })
  clues = [
    Clue { at: here, when: 9, sense: :seen },
    Clue { at: here, when: 9, sense: :heard },
    Clue { at: here, when: 8, sense: :seen },
    Clue { at: there, when: 9, sense: :seen },
  ]
  expect Bird { rank: 0, quirk: 0, nest: here, at: here, clues }.head_count(9) == 1
}

test "a bird forgets the fox after ten seconds" {
  at = Spot { x: 0, y: 0 }
  bird = Bird {
    rank: 0,
    quirk: 0,
    nest: at,
    at,
    clues: [],
    fox: Clue { at, when: 5, sense: :seen },
  }

  expect (bird.known_fox(105), bird.known_fox(106)) == (some(at), none)
}
