// The sum that's shown under the verdict.
import ./route { Route }
import ./searching { Location }

// How a length of fiber comes down to a length of route, in whole meters.
pub data Working { fiber: Int, slack: Int, coils: Int, route: Int }

pub fn working_for(route: Route, location: Location) -> Working {
  // Rounding doesn't spoil the subtraction that's shown.
  claim result.fiber - result.slack - result.coils == result.route

  // Each step of it is the true figure, to the nearest meter.
  claim (10 * result.fiber - location.fiber.units).abs() <= 5
  claim (10 * (result.fiber - result.slack) - route.cable_for(location.fiber).units).abs() <= 5
  claim (10 * result.route - location.place.along.units).abs() <= 5

  fiber = location.fiber.to_int(:half_up)
  cable = route.cable_for(location.fiber).to_int(:half_up)
  along = location.place.along.to_int(:half_up)
  Working { fiber, slack: fiber - cable, coils: cable - along, route: along }
}
