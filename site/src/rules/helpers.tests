import ./household { Hour, Household }

pub fn free_at(name: Str, hours: [Hour]) -> Household { Household { name, about: "", free: hours } }
