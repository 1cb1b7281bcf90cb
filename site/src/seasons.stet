// The panels that only a season has: how it stands, its calendar and its diary.
import ./people { FreeHours }
import ./play
import ./rules/calendar
import ./rules/cast { Person }
import ./rules/diary { Entry }
import ./rules/game { Game }
import ./rules/news { News }
import ./words { listed }

pub view Standings() {
  written = play.game.diary else return

  <section class="standings">
    <h3>"Lonely cups"</h3>
    <dl>
      <Count
        label={if play.game.is_over() { "In all" } else { "So far" }}
        cups={written.lonely_cups()}
      />
      if not play.game.is_over() {
        <Count label="Today would add" cups={play.game.today().lonely_cups()}/>
      }
    </dl>
    <h3>"Yet to host"</h3>
    <p class="yet-to-host">
      people = play.game.yet_to_host()
      if people.is_empty() {
        "The diary shows everyone hosting."
      } else {
        "{listed(people.map(person => with_whereabouts(play.game, person)))}"
      }
    </p>
  </section>
}

view Count(label: Str, cups: Int) {
  <div class.any={cups > 0}><dt>{label}</dt><dd>"{cups}"</dd></div>
}

fn with_whereabouts(game: Game, person: Person) -> Text {
  (chapter, day) = (game.chapter, game.place.day)
  if calendar.household_on(chapter, day, person) is none { return "{person.called} (moved away)" }
  is_here = chapter.plan().residents.has(person) or calendar.newcomers_by(chapter, day).has(person)
  if is_here { Text(person.called) } else { "{person.called} (to come)" }
}

pub view Calendar() {
  if not play.game.chapter.is_season() { return }

  <section class="calendar">
    <h3>"Calendar"</h3>
    <ol class="dated">
      for i, items in play.game.chapter.plan().calendar key i {
        day = i + 1
        <li class.past={day < play.game.place.day} aria-current={day == play.game.place.day}>
          <strong>"Day {day}"</strong>
          if items.is_empty() { <p class="muted">"No news."</p> }
          for j, item in items key j { <Headline item={item}/> }
        </li>
      }
    </ol>
  </section>
}

// The hours are shown too, since nobody can plan for a newcomer without them.
view Headline(item: News) {
  <p>
    "{words.headline(item)}."
    if item.outcome(item.person.household()) is some(household) {
      <FreeHours household={household}/>
    }
  </p>
}

pub view DiaryPages() {
  written = play.game.diary else return

  <section class="diary">
    <h3>"Diary"</h3>
    if written.entries.is_empty() {
      <p class="muted">"It's empty until you end a day."</p>
    } else {
      <ol class="dated">
        for i, entry in written.entries key i {
          <li><strong>"Day {i + 1}"</strong><DiaryEntry entry={entry}/></li>
        }
      </ol>
    }
  </section>
}

view DiaryEntry(entry: Entry) {
  live lonely =
    entry.alone.map(name => "{name} (alone)") + entry.waiting.map(name => "{name} (waiting)")

  <p>
    if entry.hosts.is_empty() { "Nobody had guests." } else { "{listed(entry.hosts)} hosted." }
    if not @lonely.is_empty() {
      " " <em>"{words.lonely_cups(entry.lonely_cups())}: {listed(@lonely)}."</em>
    }
  </p>
}
