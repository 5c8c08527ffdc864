// Chooses the path that each bond takes. It's straight, unless that would run through another atom
// and so look like two bonds. Each stage starts from the paths that the last one left:
//
//   Stage                        Keeps a bond from   By this distance    And tries
//   usual_routes.around_labels   labels              label_half_size     bows_around_labels
//   usual_routes.part_curves     other curves        tracks.clearance    bows_away_from_curves
//   skeletal_routes.clear_atoms  atoms               room_for            wider_bows, then weaves
//
// The usual view stops after the second, which takes no bow that cuts into a label. The third
// prefers a way that doesn't run along another bond, by tracks.clearance again.
import ./drawings { Drawing }
import ./labels { View }
import ./routes { Route }
import ./skeletal_routes { clear_atoms }
import ./tracks { reroute }
import ./usual_routes { around_labels, part_curves }

// Returns a route for each of the drawing's bonds.
pub fn routes_in(drawing: Drawing, view: View) -> List<Route> {
  atoms = drawing.atoms.keys().sorted()
  var all = drawing.bonds().map(bond => Route { bond, course: around_labels(bond, atoms) })
  reroute(
    edit all,
    route => route.is_obstructed(),
    (edit curved) => part_curves(edit curved, atoms),
  )
  if view == :skeletal {
    reroute(edit all, is_long, (edit long) => clear_atoms(edit long, drawing, atoms))
  }

  all
}

fn is_long(route: Route) -> Bool { not route.bond.from.is_beside(route.bond.to) }
