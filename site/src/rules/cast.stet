// The people of the neighborhood. They're all invented.
import ./household { Hour, Household }

pub table Person | called: Str | free: [Hour]                            | about: Str {
  tigist         | "Tigist"    | [:morning]                              | "Comes home from the night ward at dawn"
  dawit          | "Dawit"     | [:morning]                              | "Drives a taxi from noon to midnight"
  zehara         | "Zehara"    | [:morning]                              | "Cooks at a hotel from lunch onward"
  bekele         | "Bekele"    | [:noon]                                 | "Shuts his tailor's shop for lunch"
  hirut          | "Hirut"     | [:noon]                                 | "Teaches, and comes home at midday"
  jemal          | "Jemal"     | [:noon]                                 | "Leaves his kiosk for one hour a day"
  almaz          | "Almaz"     | [:afternoon]                            | "Bakes injera early, and sleeps early"
  tolosa         | "Tolosa"    | [:afternoon]                            | "Trains on Entoto twice a day"
  meron          | "Meron"     | [:afternoon]                            | "Has a gap between college and night class"
  kebede         | "Kebede"    | [:evening]                              | "Lays cobblestones until dusk"
  chaltu         | "Chaltu"    | [:evening]                              | "Sells spices in Merkato all day"
  samuel         | "Samuel"    | [:evening]                              | "Drives the light rail"
  selam          | "Selam"     | [:morning, :noon]                       | "Works the late shift at the airport"
  girma          | "Girma"     | [:morning, :noon]                       | "Keeps watch at a bank all night"
  aster          | "Aster"     | [:morning, :afternoon]                  | "Serves lunches and dinners"
  nuru           | "Nuru"      | [:morning, :afternoon]                  | "Delivers meals by bicycle"
  hana           | "Hana"      | [:morning, :evening]                    | "Keeps office hours in Piassa"
  tesfaye        | "Tesfaye"   | [:morning, :evening]                    | "Makes chairs while the light is good"
  yonas          | "Yonas"     | [:noon, :afternoon]                     | "Plays the masinko until late"
  genet          | "Genet"     | [:noon, :afternoon]                     | "Sells greens early and late"
  lensa          | "Lensa"     | [:noon, :evening]                       | "Braids hair, with a break for lunch"
  abebe          | "Abebe"     | [:noon, :evening]                       | "Mends radios and phones"
  mulu           | "Mulu"      | [:afternoon, :evening]                  | "Weaves cotton in Shiro Meda"
  hagos          | "Hagos"     | [:afternoon, :evening]                  | "Has sold all his bread by two"
  emebet         | "Emebet"    | [:morning, :noon, :afternoon]           | "Is retired, and early to bed"
  kedir          | "Kedir"     | [:noon, :afternoon, :evening]           | "Writes at night, and sleeps in"
  rahel          | "Rahel"     | [:morning, :afternoon, :evening]        | "Reads the midday news on the radio"
  ayelech        | "Ayelech"   | [:morning, :noon, :afternoon, :evening] | "Is everybody's grandmother"
}

pub fn Person.household(self) -> Household {
  Household { name: @called, about: @about, free: @free }
}
