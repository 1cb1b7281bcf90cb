// How each chapter begins: its ground before any home is built, and who already lives there.
import ./calendar
import ./cast { Person }
import ./chapters { Chapter, Plan }
import ./circle { Day }
import ./grid { Spot }
import ./land { Land }

pub data Resident { person: Person, spot: Spot }

pub data Opening { ground: Land, residents: List<Resident> } where not ground.squares.has(:home)

// The drawings are read as the page is built, so a mistake in one stops the build.
const openings: List<Opening> = Chapter.all.map(chapter => read_drawing(chapter.plan()))

pub fn of(chapter: Chapter) -> read Opening {
  claim every resident in result.residents {
    result.ground.at(resident.spot)
      == if chapter.plan().sees_off(resident.person) { :plot } else { :grass }
  }

  claim every resident in result.residents { chapter.plan().residents.has(resident.person) }

  openings[Int(chapter)]
}

// Whether one of those who were there at the start still lives on this square.
pub fn has_resident_at(chapter: Chapter, day: Day, spot: Spot) -> Bool {
  of(chapter).residents.any(resident => {
    resident.spot == spot and calendar.household_on(chapter, day, resident.person) is not none
  })
}

fn read_drawing(plan: Plan) -> Opening {
  symbols = plan.drawing.replace("\n", "")
  bare = plan.drawing.bytes.map(byte => if byte is 'A'..='Z' { u8('.') } else { byte })
  var ground = Land.drawn(bare.utf8_lossy()), residents = List<Resident>()
  for i, person in plan.residents {
    spot = symbols.bytes.find(u8(65 + i)) else panic("a resident has no home in the drawing")
    residents.push(Resident { person, spot })

    // Whoever is to move away lives on the plot that they'll leave.
    if plan.sees_off(person) { ground = ground.with_square(spot, :plot) }
  }

  Opening { ground, residents }
}
