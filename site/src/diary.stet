// What one bird knows and is doing, in words. All of it comes from the bird's own clues.
import ./rules/bird { Bird, Clue, second }
import ./rules/caution
import ./rules/choice
import ./rules/family { Family }
import ./rules/knot
import ./rules/luck
import ./rules/spot { Spot }

pub data Entry { key name: Text, news: Text, is_present: Bool }

// `nerve` is the percentage of its urge to call that the fox has left it.
pub data Diary {
  family: Size,
  name: Text,
  doing: Text,
  count: Text,
  relatives: List<Entry>,
  fox: Text,
  nerve: Int,
}

const chick_names: List<Text> = [
  "Clover", "Sorrel", "Vetch", "Tansy", "Burr", "Yarrow", "Sedge", "Poppy", "Rue", "Teasel",
  "Millet", "Bramble", "Fern", "Barley", "Thrift", "Nettle", "Dock",
]

fn name_of(family: Size, rank: Size) -> Text {
  match rank {
    0 => "Mother"
    1 => "Father"
    else => chick_names[(family * 5 + rank) % chick_names.size]
  }
}

pub fn Diary.new(id: Size, covey: Family, rank: Size) -> Diary {
  (member, now) = (covey.birds[rank], covey.now)
  var relatives = List<Entry>()
  for other, clue in member.clues {
    if other == rank { continue }
    is_present = covey.home is not none or member.counts_present(clue, now)
    news = if is_present { "here" } else { describe(clue, member, now) }
    relatives.push(Entry { name: name_of(id, other), news, is_present })
  }

  fox = member.known_fox(now)
  Diary {
    family: id,
    name: name_of(id, rank),
    doing: doing(member, covey),
    count: "{1 + relatives.count(entry => entry.is_present)} of {member.clues.size} together",
    relatives,
    fox: if fox is some(at) { "Fox {meters(member, at)} m off" } else { "Knows of no fox" },
    nerve: caution.willingness(luck.certain, member.at, fox) * 100 / luck.certain,
  }
}

fn describe(clue: Clue, member: Bird, now: Int) -> Text {
  distance = "{meters(member, clue.at)} m off"
  if clue.is_in_sight(now) { return "in sight, {distance}" }
  "{clue.sense.name} {(now - clue.when) / second} s ago, {distance}"
}

fn meters(member: Bird, to: Spot) -> Int {
  (member.at.meters() - to.meters()).length().round().to_int_clamped()
}

fn doing(member: Bird, covey: Family) -> Text {
  if member.is_flying() { return "Flying" }
  if covey.now - member.called_at <= choice.call_time { return "Calling" }
  match (covey.home, member.act) {
    (some(home), _) if covey.now - home.since < knot.weaving_time => "Treading the knot"
    (some(_), _) => "At roost"
    (none, :walk) => "Walking"
    else => "Keeping still"
  }
}
