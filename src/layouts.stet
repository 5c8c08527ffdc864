// Places a small molecule's atoms on the grid, so that a student can read it and copy it.
//
// The atoms are first placed one at a time, each beside a neighbor, and only the tidiest few
// layouts go on to the next. That suits nearly every molecule. One with many rings may be left
// tangled, and is then shaken loose.
import random
import ./drawings { Drawing, Order }
import ./grid { Point }
import ./outlines
import ./segments { Segment }

// No two atoms are farther apart than this, across or down, so a picture fits at 80 by 24.
const max_span = 9

// These say how untidy each thing is.
const upright_cost = 1
const diagonal_cost = 6  // for each of the bond's lines
const specks_cost = 20   // for each line of a bond that has to be drawn with specks
const crossing_cost = 50
const grazing_cost = 70
const stretch_cost = 3  // for each step by which two atoms are farther apart than their bonds go
const squeeze_cost = 1  // for each step by which they're nearer
const fault_cost = 300

// A fault would make a picture hard to copy, so a finished layout has none.
data Mess { cost: Int = 0, faults: Int = 0 }

// Atoms are known by their positions in `atoms`, which is the order in which they're placed.
data Plan {
  atoms: List<Point>,
  in_row: Size,            // This many of the first atoms go straight across.
  links: List<Link>,       // These are in the order of their later atoms.
  apart: List<List<Int>>,  // How many bonds each atom is from each other.
  // Otherwise each bond joins points that are side by side, and crosses no other.
  may_tangle: Bool,
}

data Link { earlier: Size, later: Size, order: Order }

// The points of the atoms that have been placed.
data Layout { points: List<Point>, mess: Mess = Mess {} }

pub fn laid_out(molecule: Drawing) -> Drawing {
  claim result.is_rearrangement_of(molecule)

  plan = plan_for(molecule)
  var layout = plan.built_up()
  if layout.mess.faults > 0 or plan.links.any(link => link.between(layout.points).needs_specks()) {
    layout = plan.shaken(layout)
  }

  places = Map.of_pairs(List.filled_by(plan.atoms.size, at => (plan.atoms[at], layout.points[at])))
  molecule.rearranged(atom => places[atom]) else panic("each atom has a point of its own")
}

fn plan_for(molecule: Drawing) -> Plan {
  rings = outlines.ring_count(molecule)
  var atoms = if rings == 0 { outlines.longest_carbon_chain(molecule) } else { [] }
  in_row = max(atoms.size, 1)

  // The atom with the most placed neighbors goes next, so that rings close early.
  while atoms.size < molecule.atoms.size {
    next = molecule.atoms.keys().filter(atom => not atoms.has(atom)).max_by(atom => {
      bonds = molecule.atoms[atom].bonds
      (bonds.count((other, _) => atoms.has(other)), bonds.size)
    })

    atoms.push(next else panic("an atom is left"))
  }

  var links = List<Link>(), apart = List<List<Int>>()
  for later, atom in atoms {
    distances = outlines.distances_from(molecule, atom, (_, _) => true)
    apart.push(atoms.map(other => distances[other]))
    for earlier, other in atoms[..later] {
      if molecule.order_between(atom, other) is some(order) {
        links.push(Link { earlier, later, order })
      }
    }
  }

  Plan { atoms, in_row, links, apart, may_tangle: rings > 1 }
}

const layouts_kept = 48

fn Plan.built_up(self) -> Layout {
  var layouts: List<Layout> = [Layout { points: List.filled_by(@in_row, x => Point(x, 0)) }]
  for atom in @in_row..@atoms.size {
    link = @links.first_where(link => link.later == atom) else panic("a neighbor has been placed")
    var best = List<Layout>(), limit = Int.max_value()
    for layout in layouts {
      var points = layout.points + [Point(0, 0)]
      for step in layout.steps_to_try(reach: if @may_tangle { 2 } else { 1 }) {
        points[atom] = points[link.earlier].plus(step)
        added = @mess_at(atom, points, limit - layout.mess.cost) else continue
        mess = layout.mess.plus(added, 1)
        best.insert(best.partition_point(other => other.mess.cost <= mess.cost), Layout {
          points,
          mess,
        })

        best.truncate(layouts_kept)
        if best.size == layouts_kept { limit = best[layouts_kept - 1].mess.cost }
      }
    }

    layouts = best
  }

  layouts[0]
}

// Mirror images are left out, since they'd only crowd out other layouts.
fn Layout.steps_to_try(self, reach: Int) -> List<Point> {
  left = if @points.size == 1 { 0 } else { -reach }
  top = if @points.all(point => point.y == 0) { 0 } else { -reach }
  var steps = List<Point>()
  for y in reverse top..=reach {
    for x in reverse left..=reach { steps.push(Point(x, y)) }
  }

  steps
}

const most_shakes = 50
const rounds_per_shake = 2500
const moves_per_round = 6
const first_tolerance = 60

// Moves atoms at random, and puts up with less and less extra mess as it goes. The seed is fixed,
// so a molecule's picture is the same on every run.
fn Plan.shaken(self, take layout: Layout) -> Layout {
  var rng = random.new(1), best = layout
  for shake in 1..=most_shakes {
    // Each shake is harder than the last, to get out of a tangle that's tidy but for one fault.
    for rounds_left in reverse 0..rounds_per_shake {
      tolerance = shake * first_tolerance * rounds_left / rounds_per_shake
      @move_an_atom(edit layout, tolerance, edit rng)
      if layout.mess.rank() < best.mess.rank() { best = layout }
    }

    if best.mess.faults == 0 { return best }
  }

  panic("each of a hunt's targets has a layout")
}

fn Plan.move_an_atom(self, edit layout: Layout, tolerance: Int, edit rng: random.Rng) {
  atom = @in_row + rng.below(@atoms.size - @in_row)
  var before = @mess_at(atom, layout.points, Int.max_value()) else panic("it was allowed there")
  own_links = @links.filter(link => link.has(atom))
  for _ in 0..moves_per_round {
    // It goes near one of its neighbors, or near where it was.
    (from, link) = (layout.points[atom], own_links[rng.below(own_links.size)])
    near = layout.points[if rng.below(2) == 0 { link.earlier } else { link.later }]
    layout.points[atom] = near.plus(Point(rng.below(5) - 2, rng.below(5) - 2))
    if @mess_at(atom, layout.points, before.cost + rng.below(tolerance + 1)) is some(after) {
      layout.mess = layout.mess.plus(before, -1).plus(after, 1)
      before = after
    } else {
      layout.points[atom] = from
    }
  }
}

// Returns the mess that one atom and its bonds make among those that are placed. It's none if the
// atom can't be there at all, or if the cost isn't under `limit`.
fn Plan.mess_at(self, atom: Size, points: [Point], limit: Int) -> Mess? {
  var mess = Mess {}
  point = points[atom]
  for other, there in points {
    if other == atom { continue }
    (across, down) = ((point.x - there.x).abs(), (point.y - there.y).abs())
    if there == point or max(across, down) > max_span { return none }
    excess = across + down - @apart[atom][other]
    mess.cost += if excess > 0 { excess * stretch_cost } else { -excess * squeeze_cost }
  }

  links = @links[..@links.partition_point(link => link.later < points.size)]
  for link in links {
    if link.has(atom) { mess.cost += cost_of(link.between(points), link.order) }
  }

  for at, link in links {
    if mess.cost >= limit { return none }
    bond = link.between(points)
    if not link.has(atom) {
      if bond.passes_near(point) { mess.add_fault() }
      continue
    }

    if not (@may_tangle or bond.from.is_beside(bond.to)) { mess.add_fault() }
    for there in points {
      if bond.passes_near(there) { mess.add_fault() }
    }

    for other_at, other in links {
      if other_at >= at and other.has(atom) { continue }
      if bond.grazes(other.between(points)) { mess.cost += grazing_cost }
      if bond.crosses(other.between(points)) {
        if @may_tangle { mess.cost += crossing_cost } else { mess.add_fault() }
      }
    }
  }

  if mess.cost < limit { mess } else { none }
}

fn cost_of(bond: Segment, order: Order) -> Int {
  if bond.from.y == bond.to.y { return 0 }
  if bond.from.x == bond.to.x { return upright_cost }
  order.lines * if bond.needs_specks() { specks_cost } else { diagonal_cost }
}

fn Link.has(self, atom: Size) -> Bool { @earlier == atom or @later == atom }

fn Link.between(self, points: [Point]) -> Segment {
  Segment { from: points[@earlier], to: points[@later] }
}

fn Mess.add_fault(edit self) { self = @plus(Mess { cost: fault_cost, faults: 1 }, 1) }

fn Mess.rank(self) -> (Int, Int) { (@faults, @cost) }

fn Mess.plus(self, other: Mess, times: Int) -> Mess {
  Mess { cost: @cost + other.cost * times, faults: @faults + other.faults * times }
}
