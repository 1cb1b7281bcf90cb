// The record of a season's ended days, by which it's won or lost.
import ./calendar
import ./cast { Person }
import ./chapters { Chapter }
import ./circle { Circle, Day }
import ./fitting
import ./game { Game }
import ./grid { Spot }
import ./household { Household }
import ./opening

part diary_proof

// One day, by the households' names. `hosts` has only those who had guests.
pub data Entry { hosts: List<Text>, alone: List<Text>, waiting: List<Text> }

// There's an entry for each ended day, from the first on.
pub data Diary { entries: List<Entry> }

pub fn Entry.lonely_cups(self) -> Int { @alone.size + @waiting.size }

pub fn Diary.lonely_cups(self) -> Int {
  claim (result == 0)
    == every entry in @entries { entry.alone.is_empty() and entry.waiting.is_empty() }

  @entries.sum(entry => entry.lonely_cups())
}

pub fn Diary.shows_hosting(self, name: Str) -> Bool { @entries.any(entry => entry.hosts.has(name)) }

// The last day on which someone is shown hosting, or 0 if there's none.
pub fn Diary.last_hosted(self, name: Str) -> Size {
  claim result == 0 or (result <= @entries.size and @entries[result - 1].hosts.has(name))
  claim every i, entry in @entries { i < result or not entry.hosts.has(name) }

  index = @entries.find_last_where(entry => entry.hosts.has(name)) else return 0
  index + 1
}

// Whether the entry names everyone that it should for the game's day, and nobody else.
pub spec fn Entry.is_true_of(self, game: Game) -> Bool {
  has_the_hosts = every name: Text {
    @hosts.has(name) == any circle in game.place.circles {
      circle.members.size > 1 and circle.members[0].household.name == name
    }
  }

  has_those_alone = every name: Text {
    @alone.has(name) == any circle in game.place.circles {
      circle.members.size == 1 and circle.members[0].household.name == name
    }
  }

  has_those_waiting = every name: Text {
    @waiting.has(name)
      == any household: Household { game.is_waiting(household) and household.name == name }
  }

  has_the_hosts and has_those_alone and has_those_waiting
}

// Only a season has a diary. It has each day before this one, and this one too once it's the last
// and has ended.
pub fn fits(diary: Diary?, chapter: Chapter, day: Day) -> Bool {
  claim never panics

  entries = diary?.entries else return not chapter.is_season()
  last_day = chapter.plan().calendar.size
  day <= last_day
    and (entries.size == day - 1 or entries.size == day == last_day)
    and names_no_stranger(entries, chapter)
}

pub fn names_no_stranger(entries: [Entry], chapter: Chapter) -> Bool {
  claim result == every entry in entries { entry.is_about(calendar.everyone(chapter)) }
  claim never panics

  people = calendar.everyone(chapter)
  entries.all(entry => entry.is_about(people))
}

pub fn Entry.is_about(self, people: [Person]) -> Bool {
  are_among(@hosts, people) and are_among(@alone, people) and are_among(@waiting, people)
}

fn are_among(names: [Text], people: [Person]) -> Bool {
  names.all(name => people.any(person => person.called == name))
}
