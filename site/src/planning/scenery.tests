import math { tau }
import ../rules/streets { exits_of }
import ./district { District }
import ./plan { plan_town }

test "the streets that are revealed are the ones that were driven, in the same clockwise order" (
  district: District,
  seed: u16,
) {
  plan = plan_town(district, seed)
  scenery = Scenery(plan, seed)
  for corner in 0..plan.town.size {
    var swept = 0.0
    for exit in exits_of(corner, plan.town.ways) {
      line = scenery.line_from(exit)
      expect line.first() == scenery.sites[corner]
      expect line.last() == scenery.sites[plan.town.across(exit).corner]
      next = scenery.line_from(exit.turned(1, plan.town.ways))
      swept += ((next[4] - next[0]).angle() - (line[4] - line[0]).angle()).floor_mod(tau)
    }

    // Exits in any other order would take more than one turn to sweep through.
    expect swept.is_near(tau, 0.001)
  }
}
