// The names on a followed bird's marks. They're words on the page, so they're placed in its pixels.
import shading { Vec2, vec2 }
import ./camera
import ./diary
import ./world { World }

// `at` is the middle of the label's top edge.
pub data Label { key name: Text, at: Vec2 }

// The room that each one is given, which style.css has to keep within.
const room: Vec2 = vec2(60, 17)

// A name hangs this many meters below the middle of its mark, clear of the quail that's drawn
// there.
const drop: F32 = 0.6

// `window` is the size of the picture, in pixels. A mark that's outside it has no label.
pub fn lay_out(world: World, window: Vec2) -> List<Label> {
  figure = world.followed_figure() else return []
  (covey, view) = (world.field.flock.families[figure.family], world.camera.view())
  var labels = List<Label>()
  for rank, clue in covey.birds[figure.rank].clues {
    if rank == figure.rank or clue.is_in_sight(covey.now) { continue }
    point = camera.point_of(clue.at.meters(), view)
    if not (0 <= point.x <= 1 and 0 <= point.y <= 1) { continue }
    at = (point + vec2(0, drop / view.size.y)) * window
    labels.push(Label { name: diary.name_of(figure.family, rank), at })
  }

  spread(labels, window)
}

// Relatives are often last seen together, so a name that would cover another goes below it. Those
// that then hang out of the window are pushed back up.
fn spread(wanted: [Label], window: Vec2) -> List<Label> {
  var labels = wanted.sorted_by(label => (label.at.y * 100).to_int_clamped())
  for edit label in labels {
    label.at.x = min(max(label.at.x, room.x / 2), window.x - room.x / 2)
  }

  for k in 0..labels.size {
    for above in 0..k {
      if not share_a_column(labels[k], labels[above]) { continue }
      labels[k].at.y = max(labels[k].at.y, labels[above].at.y + room.y)
    }
  }

  for k in reverse 0..labels.size {
    labels[k].at.y = min(labels[k].at.y, window.y - room.y)
    for below in k + 1..labels.size {
      if not share_a_column(labels[k], labels[below]) { continue }
      labels[k].at.y = min(labels[k].at.y, labels[below].at.y - room.y)
    }
  }

  labels
}

fn share_a_column(one: Label, other: Label) -> Bool { (one.at.x - other.at.x).abs() < room.x }
