// Who lives here, and when they have time for coffee.

pub table Hour | label: Str  | phrase: Str {
  morning      | "Morning"   | "in the morning"
  noon         | "Noon"      | "at noon"
  afternoon    | "Afternoon" | "in the afternoon"
  evening      | "Evening"   | "in the evening"
}

// A household goes by the name of whoever answers the door.
pub data Household { name: Text, about: Text, free: List<Hour> } where not free.is_empty()
