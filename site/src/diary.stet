// What one bird knows and is doing, in words. Like the bird's choices, it's made from just that
// bird and its home, so it can't tell where a hidden relative has gone.
import ./rules/bird { Bird, Clue, huddle, second }
import ./rules/caution
import ./rules/choice
import ./rules/knot { Home }
import ./rules/luck
import ./rules/spot { Spot }

pub data Entry { key name: Text, news: Text, is_present: Bool }

// `nerve` is the percentage of its urge to call that the fox has left it.
pub data Diary {
  family: Size,
  name: Text,
  doing: Text,
  count: Text,
  relatives: List<Entry>,
  fox: Text,
  nerve: Int,
}

const chick_names: List<Text> = [
  "Clover", "Sorrel", "Vetch", "Tansy", "Burr", "Yarrow", "Sedge", "Poppy", "Rue", "Teasel",
  "Millet", "Bramble", "Fern", "Barley", "Thrift", "Nettle", "Dock",
]

pub fn name_of(family: Size, rank: Size) -> Text {
  match rank {
    0 => "Mother"
    1 => "Father"
    else => chick_names[(family * 5 + rank) % chick_names.size]
  }
}

pub fn Diary.new(id: Size, member: Bird, home: Home?, now: Int) -> Diary {
  require member.rank < member.clues.size

  // Each relative has one entry, and is only marked as present while the bird is looking at it.
  claim result.relatives.size == member.clues.size - 1
  claim every row, entry in result.relatives {
    if entry.is_present {
      member.clues[if row < member.rank { row } else { row + 1 }].is_in_sight(now)
    }
  }

  relatives = List.filled_by(member.clues.size - 1, row => {
    other = if row < member.rank { row } else { row + 1 }
    clue = member.clues[other]
    is_present = clue.is_in_sight(now) and (home?.at else member.at).is_within(huddle, clue.at)
    news = if is_present { "here" } else { describe(clue, member, now) }
    Entry { name: name_of(id, other), news, is_present }
  })

  fox = member.known_fox(now)
  Diary {
    family: id,
    name: name_of(id, member.rank),
    doing: doing(member, home, now),
    count: "{1 + relatives.count(entry => entry.is_present)} of {member.clues.size} together",
    relatives,
    fox: if fox is some(at) { "Fox {meters(member, at)} m off" } else { "Knows of no fox" },
    nerve: caution.willingness(luck.certain, member.at, fox) * 100 / luck.certain,
  }
}

fn describe(clue: Clue, member: Bird, now: Int) -> Text {
  distance = "{meters(member, clue.at)} m off"
  if clue.is_in_sight(now) { return "in sight, {distance}" }
  "{clue.sense.name} {(now - clue.when) / second} s ago, {distance}"
}

fn meters(member: Bird, to: Spot) -> Int {
  (member.at.meters() - to.meters()).length().round().to_int_clamped()
}

fn doing(member: Bird, home: Home?, now: Int) -> Text {
  if member.is_flying() { return "Flying" }
  if now - member.called_at <= choice.call_time { return "Calling" }
  match (home, member.act) {
    (some(known), _) if now - known.since < knot.weaving_time => "Treading the knot"
    (some(_), _) => "At roost"
    (none, :walk) => "Walking"
    else => "Keeping still"
  }
}
