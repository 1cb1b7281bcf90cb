// The maps that there are to play. In a drawing, the capital letters are the homes of the
// residents, in order, and the other symbols are those in land.stet.
import ./cast { Person }
import ./land { Square }
import ./news { News, arrives, moves_away, new_hours }

pub type Chapter =
  | first_pot
  | fences
  | common
  | jacarandas
  | smallest
  | whole_sefer
  | your_own
  | bega
  | belg
  | kiremt

// A supply that's none never runs out. Only a season has a calendar, with the news of each of its
// days. Its homes go on plots, since that's what they leave behind.
pub data Plan {
  title: Text,
  story: Text,
  hint: Text? = none,
  drawing: Text,
  residents: List<Person>,
  newcomers: List<Person>,
  gates: Size? = 0,
  yards: Size? = 0,
  trees: Size? = 0,
  builds_on_grass: Bool = false,
  calendar: List<List<News>> = [],
} where calendar.is_empty() or not builds_on_grass

// Whether a home can go on this kind of square.
pub fn Plan.builds_on(self, square: Square) -> Bool {
  square == :plot or (square == :grass and @builds_on_grass)
}

pub fn Plan.sees_off(self, person: Person) -> Bool {
  @calendar.any(items => items.has(moves_away(person)))
}

pub fn Chapter.plan(self) -> Plan {
  match self {
    :first_pot => first_pot
    :fences => fences
    :common => common
    :jacarandas => jacarandas
    :smallest => smallest
    :whole_sefer => whole_sefer
    :your_own => your_own
    :bega => bega
    :belg => belg
    :kiremt => kiremt
  }
}

pub fn Chapter.is_season(self) -> Bool { not @plan().calendar.is_empty() }
pub fn Chapter.number(self) -> Int { Int(self) + 1 }
pub fn Chapter.next(self) -> Chapter? { Chapter.all.get(Int(self) + 1) }

const first_pot = Plan {
  title: "The first pot",
  story: "Leave nobody drinking alone. Click a plot to give each newcomer a home, within a "
    + "ten-minute walk of someone who's free at the same hour.",
  hint: "Look at the colors under each name. Selam and Tigist are both free in the morning.",
  drawing: """
    *............*
    .######..*.D..
    .#A::B#......o
    .#::::#...=...
    .#C::*#.o.=..*
    .##/###...=...
    ==============
    ...o.*...E....
    *..........o.*
    """,
  residents: [:almaz, :mulu, :yonas, :tigist, :kebede],
  newcomers: [:selam, :chaltu, :genet],
}

const fences = Plan {
  title: "Over the fence",
  story: "They can smell each other's beans roasting, but there's a tin fence in the way. "
    + "Two gates will do, if you hang them well.",
  hint: "Bekele and Hirut need one gate, and Dawit and Zehara need the other.",
  drawing: """
    *.....*......*
    .############.
    .#A::#::B#o:#.
    .#:::#:::#::#.
    .#*:C#D:*#:E#.
    .######/#####.
    ==============
    ..F..o...G::H.
    *.....*..:::.*
    """,
  residents: [:bekele, :hirut, :dawit, :samuel, :almaz, :zehara, :tolosa, :meron],
  newcomers: [:mulu, :lensa],
  gates: 2,
}

const common = Plan {
  title: "Common ground",
  story: "Rough grass is slow going, and a swept yard is quick. You have only three yards, so "
    + "put them where everybody's walks cross.",
  hint: "All three walks can go along the row that Tigist lives in.",
  drawing: """
    *.........#F:G
    ..........#:::
    .o...C..o.##/#
    ....A.......=.
    .........B..=.
    ..*..E..D...=*
    ............=.
    =============o
    *...H:I....*..
    """,
  residents: [:tigist, :dawit, :kebede, :samuel, :bekele, :almaz, :hagos, :tolosa, :meron],
  newcomers: [:jemal],
  yards: 3,
}

const jacarandas = Plan {
  title: "Under the jacarandas",
  story: "Bekele and Hirut are old friends, but the lane between them is long and hot. "
    + "A tree shades the eight squares around it.",
  hint: "Every square of the lane between them needs shade. One tree can cover the whole corner.",
  drawing: """
    #E:F#.~.....*.
    #:::#.~...B...
    ##/##.~...=...
    ......~...=...
    ..A===+====...
    .....o~...=...
    ......~~..=D..
    .o.C...~..=...
    *......~..=..*
    """,
  residents: [:bekele, :hirut, :kebede, :tigist, :almaz, :tolosa],
  newcomers: [:chaltu, :dawit],
  trees: 3,
}

const smallest = Plan {
  title: "Who comes first",
  story: "A newcomer joins the smallest circle that suits them, and five is a full circle. "
    + "Order matters, so pick from the list who moves in first.",
  hint: "Whoever has the fewest free hours has the fewest choices. House Dawit first.",
  drawing: """
    *.....=......*
    #####.=.######
    #A:o#.=.#D::E#
    #:::/===/::::#
    #B:o#.=.#F:G:#
    #:::#.=.#:::H#
    #C:o#.=.#I::*#
    #####.=.##/###
    *....o=.....o.
    """,
  residents: [:tigist, :bekele, :kebede, :almaz, :tolosa, :meron, :yonas, :mulu, :aster],
  newcomers: [:lensa, :selam, :dawit, :nuru],
}

const whole_sefer = Plan {
  title: "The whole sefer",
  story: "A sefer is a neighborhood, and in this one everybody is drinking alone. "
    + "You'll need all that you've learned.",
  hint: "Hirut and Jemal can share a circle, with a gate and some help. The newcomers suit the rest.",
  drawing: """
    A::#o.*.~....F
    :::#.B..~o....
    ####....~.####
    o..=====+=#G:o
    ...=....~.#::#
    C..=..o.~.####
    ...=....~...H.
    .*.=====+==...
    D..o.E..~..o.*
    """,
  residents: [:tigist, :hirut, :kebede, :almaz, :dawit, :samuel, :jemal, :tolosa],
  newcomers: [:selam, :lensa, :mulu, :hana, :genet, :zehara],
  gates: 2,
  yards: 4,
  trees: 2,
}

const your_own = Plan {
  title: "A sefer of your own",
  story: "Open land, old friends and a few new faces. Build homes on any grass, and use as many "
    + "gates, yards and trees as you like.",
  drawing: """
    *..........~.*
    .#####.....~..
    .#...#..*..~..
    .#...#.....~..
    .##/##.....~..
    ===========+==
    .......=..~~..
    .......=..~...
    *......=..~..*
    """,
  residents: [],
  newcomers: Person.all,
  gates: none,
  yards: none,
  trees: none,
  builds_on_grass: true,
}

const bega = Plan {
  title: "Bega",
  story: "Bega is the dry season, when the roads are good and people come and go. Now every day "
    + "counts. Read the calendar before you build, leave nobody alone, and see that everyone hosts.",
  hint: "Tigist will need Selam once Dawit's hours change, and the gate is free to move after Tolosa "
    + "has gone. If Hana and Tesfaye share a circle, choose one of them to host on day 6.",
  drawing: """
    *.#######.~..*
    ..#B:#C:#.~...
    A./::#:D#.~.Go
    .o#o:#oo#.~.=.
    ..####/##.~.=.
    ==========+===
    ...o####..~.H.
    ..E.#:F#..~...
    *...####.*~..*
    """,
  residents: [:tigist, :dawit, :kebede, :chaltu, :almaz, :tolosa, :bekele, :hirut],
  newcomers: [],
  gates: 1,
  calendar: [
    [arrives(:selam)],
    [arrives(:yonas)],
    [moves_away(:tolosa)],
    [new_hours(:dawit, [:evening], "Now drives a school bus from dawn to dusk")],
    [moves_away(:bekele), arrives(:lensa)],
    [arrives(:hana), arrives(:tesfaye)],
    [new_hours(:hirut, [:evening], "Is head teacher now, and stays at school all day")],
  ],
}

const belg = Plan {
  title: "Belg",
  story: "Belg brings the small rains, and new work with them. You have two yards and one tree for "
    + "ten days, so lend them only where you'll get them back.",
  hint: "Tigist will need all three on day 7. So house Nuru near Meron and Abebe near Hirut, who "
    + "are staying, and not near those who are leaving.",
  drawing: """
    ....o..~*....*
    A..B...~..o...
    ..o....~...E..
    ....C..~.o....
    =======+======
    ....o..~.D..F.
    o......~......
    .G.H...~~...o.
    *.....*.~*...o
    """,
  residents: [:zehara, :tigist, :jemal, :hirut, :almaz, :meron, :samuel, :chaltu],
  newcomers: [],
  yards: 2,
  trees: 1,
  calendar: [
    [],
    [arrives(:nuru)],
    [arrives(:abebe)],
    [moves_away(:almaz)],
    [moves_away(:jemal)],
    [arrives(:girma)],
    [new_hours(:tigist, [:evening], "Has been moved to the day ward")],
    [],
    [arrives(:mulu), arrives(:hagos)],
    [],
  ],
}

const kiremt = Plan {
  title: "Kiremt",
  story: "Kiremt brings the big rains. Two swollen streams cut the sefer in three, and dry plots "
    + "are fewer than the people who'll need them. Think who has to have each one in the end.",
  hint: "Yonas won't stay long, so in a large circle, choose him to host. Keep Chaltu's plot for "
    + "Tesfaye, the one beside Almaz for Hagos, and a seat in Almaz's circle for Kebede.",
  drawing: """
    A.o.~*...~####
    ....~.EoF~#I:J
    ====+====+#::K
    ....~.G:H~####
    o..B~....~..*.
    ...C~....~....
    ====+====+====
    ....~.o..~D...
    *...~...*~...*
    """,
  residents: [
    :dawit, :zehara, :bekele, :hirut, :almaz, :tolosa, :meron, :genet, :kebede, :chaltu, :samuel,
  ],
  newcomers: [],
  gates: 1,
  yards: 3,
  trees: 2,
  calendar: [
    [],
    [arrives(:yonas)],
    [arrives(:aster)],
    [moves_away(:chaltu)],
    [moves_away(:yonas), arrives(:lensa)],
    [moves_away(:zehara)],
    [new_hours(:bekele, [:morning], "Sews raincoats from noon until late")],
    [],
    [
      new_hours(:kebede, [:afternoon], "Is rained off by two, and guards the site at night"),
      arrives(:tesfaye),
    ],
    [new_hours(:genet, [:noon], "Roasts corn at the taxi stand all afternoon")],
    [arrives(:tigist), arrives(:hagos)],
    [new_hours(:samuel, [:morning], "Now drives the last train of the night")],
  ],
}
