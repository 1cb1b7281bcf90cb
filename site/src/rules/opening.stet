// How each chapter begins: its ground before any home is built, and who already lives there.
import ./cast { Person }
import ./chapters { Chapter, Plan }
import ./grid { Spot }
import ./land { Land }

pub data Resident { person: Person, spot: Spot }

pub data Opening { ground: Land, residents: List<Resident> } where not ground.squares.has(:home)

// The drawings are read as the page is built, so a mistake in one stops the build.
const openings: List<Opening> = Chapter.all.map(chapter => read_drawing(chapter.plan()))

pub fn of(chapter: Chapter) -> read Opening {
  claim every resident in result.residents { result.ground.at(resident.spot) == :grass }

  openings[Int(chapter)]
}

pub fn Opening.has_resident_at(self, spot: Spot) -> Bool {
  @residents.any(resident => resident.spot == spot)
}

fn read_drawing(plan: Plan) -> Opening {
  symbols = plan.drawing.replace("\n", "")
  var residents = List<Resident>()
  for i, person in plan.residents {
    spot = symbols.bytes.find(u8(65 + i)) else panic("a resident has no home in the drawing")
    residents.push(Resident { person, spot })
  }

  ground = plan.drawing.bytes.map(byte => if byte is 'A'..='Z' { u8('.') } else { byte })
  Opening { ground: Land.drawn(ground.utf8_lossy()), residents }
}
