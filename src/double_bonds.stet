// Finds room for new double bonds, by shifting others along the molecule if there's no other way.
import graph
import ./drawings { Bond, Drawing }
import ./grid { Point }

// Gives one double bond to each of the `bare` atoms, and keeps every other atom's total of bonds.
// Returns false, and changes nothing, if that can't be done.
pub fn give_one_each(edit drawing: Drawing, bare: [Point]) -> Bool {
  shifted = bonds_to_shift(drawing, bare) else return false
  doubled = placement(drawing, bare, shifted) else panic("shifting those makes room")
  for bond in shifted { drawing.set_bond(bond.from, bond.to, :single) }
  for bond in doubled { drawing.set_bond(bond.from, bond.to, :double) }
  true
}

// Returns double bonds that make room if they're shifted, none of which could stay where it is.
fn bonds_to_shift(drawing: Drawing, bare: [Point]) -> List<Bond>? {
  if has_room(drawing, bare, []) { return [] }
  nearest_first = double_bonds_around(drawing, bare)
  if not has_room(drawing, bare, nearest_first) { return none }

  // Go no farther than it has to, and then put back each bond that isn't needed.
  counts = List.filled_by(nearest_first.size, count => count)
  enough = counts.partition_point(count => not has_room(drawing, bare, nearest_first[..count]))
  var shifted = copy nearest_first[..enough]
  for at in reverse 0..enough {
    bond = shifted.remove(at)
    if not has_room(drawing, bare, shifted) { shifted.insert(at, bond) }
  }

  shifted
}

fn double_bonds_around(drawing: Drawing, starts: [Point]) -> List<Bond> {
  graph.reachable(starts, point => drawing.atoms[point].bonds.keys()).keys().flat_map(from => {
    drawing.atoms[from].bonds.filter_map((to, order) => {
      if order == :double and from < to { Bond { from, to, order } } else { none }
    })
  })
}

fn has_room(drawing: Drawing, bare: [Point], lifted: [Bond]) -> Bool {
  placement(drawing, bare, lifted) is not none
}

// Once the `lifted` double bonds are made single, each of their ends has a vacancy, and so has each
// bare atom. This returns bonds to double that fill every vacancy.
//
// That's a perfect matching. Each vacancy is a node, and each bond has a node for either half. A
// bond's halves pair with vacancies at its two ends if it's doubled, and otherwise with each other.
fn placement(drawing: Drawing, bare: [Point], lifted: [Bond]) -> List<Bond>? {
  ends = bare + lifted.flat_map(bond => [bond.from, bond.to])
  var vacancies = Map<Point, List<Int>>()
  for node, point in ends { vacancies.get_or_insert(point, []).push(node) }

  var sites = copy lifted
  for from, _ in vacancies {
    for to, order in drawing.atoms[from].bonds {
      if order == :single and from < to and vacancies.has(to) {
        sites.push(Bond { from, to, order })
      }
    }
  }

  var edges = List<(Int, Int)>()
  for at, site in sites {
    half = ends.size + 2 * at
    edges.push((half, half + 1))
    for vacancy in vacancies[site.from] { edges.push((half, vacancy)) }
    for vacancy in vacancies[site.to] { edges.push((half + 1, vacancy)) }
  }

  network = graph.Network.undirected(ends.size + 2 * sites.size, edges)
    else panic("each edge joins two of the nodes")
  partners = network.maximum_matching()
  if partners.has(none) { return none }

  var doubled = List<Bond>()
  for at, site in sites {
    if partners[ends.size + 2 * at] is some(partner) and partner < ends.size { doubled.push(site) }
  }

  doubled
}
