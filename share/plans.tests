import ./days { march }

pub const north = Route { track_id: "birdsville", direction: :to_second_end }
pub const south = Route { track_id: "birdsville", direction: :to_first_end }
pub const west = Route { track_id: "tanami", direction: :to_second_end }

// A plan to leave between two days of March.
pub fn plan_for(route: Route, earliest: Int, latest: Int) -> Plan {
  window = Window { earliest: march(earliest), latest: march(latest) }
  Plan { route, window, vehicle: Vehicle { model: "White Troopy" } }
}

pub fn trip_for(driver_id: Str, earliest: Int, latest: Int, route: Route = north) -> Trip {
  Trip { driver_id, plan: plan_for(route, earliest, latest) }
}

expect plan_for(north, 2, 4).suits(north, march(each(2, 3, 4)))
expect not plan_for(north, 2, 4).suits(north, march(each(1, 5)))
expect not plan_for(north, 2, 4).suits(each(south, west), march(3))
