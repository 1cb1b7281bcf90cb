import ./grid { Spot }
import ./household { Hour, Household }

pub fn free_at(name: Str, hours: [Hour]) -> Household { Household { name, about: "", free: hours } }

// The spot that has a name such as "C4".
pub fn at(name: Str) -> Spot {
  List.filled_by(grid.spot_count, spot => grid.name(spot)).find(name) else panic("no such spot")
}
