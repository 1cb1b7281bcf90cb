// The plain panels beside the map: the story so far, who's moving in, and who's alone.
import ./controls
import ./people { Resident }
import ./play
import ./pointing
import ./toolbox
import ./words

pub view Story() {
  live plan = play.game.chapter.plan()
  live housed = play.game.place.members().size
  live everyone = @housed + play.waiting.size
  live in_company = @housed - play.game.place.drinking_alone().size

  <section class="story">
    <hgroup>
      <p class="eyebrow">"Chapter {play.game.chapter.number()}"</p>
      <h2 id="chapter-title" tabindex="-1">{@plan.title}</h2>
    </hgroup>
    <p>{@plan.story}</p>
    <div class="score">
      <div class="cups" aria-hidden="true">
        for cup in 0..@everyone { <span class.poured={cup < @in_company}></span> }
      </div>
      <p class="tally">"{@in_company} of {@everyone} households have company"</p>
    </div>
    if @plan.hint is some(hint) and not play.game.is_won() {
      <details class="hint" key={play.game.chapter}><summary>"A hint"</summary>{hint}</details>
    }
  </section>
}

pub view Newcomers() {
  if not play.waiting.is_empty() {
    <section class="newcomers">
      <h3>"Looking for a home"</h3>
      <ul>
        for household in play.waiting key household.name {
          <li>
            <button
              class="plain resident"
              aria-label="Find a home for {household.name}"
              aria-description="Free {words.free_hours(household)}"
              aria-pressed={toolbox.tool == :home and toolbox.newcomer == household}
              on.click={controls.choose_newcomer(household)}
            >
              <Resident household={household} note={household.about}/>
            </button>
          </li>
        }
      </ul>
    </section>
  }
}

pub view DrinkingAlone() {
  live alone = play.game.place.drinking_alone()

  if not @alone.is_empty() {
    <section class="lonely">
      <h3>"Drinking alone"</h3>
      if play.game.is_stuck() {
        <p class="stuck">
          "There's nothing left to build. Undo a move, or start over, and try another way."
        </p>
      }
      <ul>
        for member in @alone key member.spot {
          <li>
            <button
              class="plain resident"
              aria-pressed={pointing.pinned == member.spot}
              on.click={pointing.toggle_pin(member.spot)}
            >
              <Resident
                household={member.household}
                note={words.why_alone(play.game.place, member)}
              />
            </button>
          </li>
        }
      </ul>
    </section>
  }
}
