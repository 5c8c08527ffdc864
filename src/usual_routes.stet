// The two stages that both views use. A bond bows around the labels in its way, and a curve that
// would touch another goes around the other way, if that's free. All distances are in steps of the
// grid, and `atoms` are always in order from left to right.
import ./bows { Bow, Line, straight }
import ./drawings { Bond }
import ./geometry { Vector }
import ./grid { Point }
import ./labels { label_center }
import ./routes { Course, in_columns_near }
import ./tracks { Track }

const label_half_size = Vector { x: 0.35, y: 0.25 }  // with a little room to spare
const out_of_reach = 2.0  // No bow comes near a label whose center is this far from the line.

// The first of these that's clear of every label is used, or else the one that cuts in least. The
// flat ones fit between two full rows or columns, and the widest get around a label's far end.
const bows_around_labels = [
  straight,
  Bow { shoulder: 0.35, belly: 0.2 },
  Bow { shoulder: -0.35, belly: -0.2 },
  Bow { shoulder: 0.35, belly: 0.0 },
  Bow { shoulder: -0.35, belly: 0.0 },
  Bow { shoulder: 0.6, belly: 0.2 },
  Bow { shoulder: -0.6, belly: -0.2 },
]

pub fn around_labels(bond: Bond, atoms: [Point]) -> Course {
  if bond.from.is_beside(bond.to) { return :direct }
  line = Line.of(bond)
  labels = labels_near(line, bond, atoms)
  if overlap(line, straight, labels) == 0.0 { return :direct }
  :bowed(bows_around_labels.min_by(bow => overlap(line, bow, labels)) else panic("there are bows"))
}

// These are tried in turn, on a curve's other side. A wide bow with no belly gets around the labels
// of a column.
const bows_away_from_curves = [
  Bow { shoulder: 0.35, belly: 0.2 },
  Bow { shoulder: 0.35, belly: 0.0 },
  Bow { shoulder: 0.6, belly: 0.0 },
  Bow { shoulder: 0.6, belly: 0.2 },
]

// Moves each curve that touches another, if it can.
pub fn part_curves(edit tracks: List<Track>, atoms: [Point]) {
  for at in 0..tracks.size {
    if not tracks[at].touches_any(tracks) { continue }
    tracks[at] = on_other_side(tracks[at], tracks, atoms) else continue
  }
}

// Returns none unless that side is free of both labels and curves.
fn on_other_side(track: Track, tracks: [Track], atoms: [Point]) -> Track? {
  line = Line.of(track.route.bond)
  labels = labels_near(line, track.route.bond, atoms)
  side = if track.route.side() == 1.0 { -1.0 } else { 1.0 }
  for detour in bows_away_from_curves {
    bow = detour.toward(side)
    if overlap(line, bow, labels) > 0.0 { continue }
    moved = track.taking(:bowed(bow))
    if not moved.touches_any(tracks) { return moved }
  }

  none
}

// Returns the center of each label that's beside the line, as a distance along it and across it.
fn labels_near(line: Line, bond: Bond, atoms: [Point]) -> List<(F64, F64)> {
  var labels = List<(F64, F64)>()
  for point in in_columns_near(atoms, bond, out_of_reach + label_center.x) {
    center = Vector.at(point).minus(line.start).plus(label_center, 1.0)
    (along, across) = (center.dot_product(line.along), center.dot_product(line.across))
    if across.abs() < out_of_reach
        and 0.0 < along < line.length
        and point != bond.from
        and point != bond.to {
      labels.push((along, across))
    }
  }

  labels
}

// Returns how far a bond with this bow cuts into one of the labels.
fn overlap(line: Line, bow: Bow, labels: [(F64, F64)]) -> F64 {
  reach = line.across.x.abs() * label_half_size.x + line.across.y.abs() * label_half_size.y
  var deepest = 0.0
  for (along, across) in labels {
    deepest = max(deepest, reach - (across - bow.offset(along, line.length)).abs())
  }

  deepest
}
