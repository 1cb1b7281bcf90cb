// The panels beside the map: the story so far, who's moving in, who's alone, and the circles.
import page
import ./controls
import ./messages
import ./people { HourIcon, Resident }
import ./play
import ./pointing
import ./rules/circle { Circle }
import ./rules/game { Game }
import ./rules/grid { Spot }
import ./toolbox
import ./words

// The pixels that a refusal's reason needs, beyond its own height.
const reason_margin = 16.0

pub view Story() {
  live plan = play.game.chapter.plan()
  live housed = play.game.place.members().size
  live everyone = @housed + play.waiting.size
  live in_company = @housed - play.game.place.drinking_alone().size

  <section class="story">
    <hgroup>
      <p class="eyebrow">"Chapter {play.game.chapter.number()}"</p>
      <h2 id="chapter-title" tabindex="-1">{@plan.title}</h2>
    </hgroup>
    <p>{@plan.story}</p>
    <div class="score">
      <div class="cups" aria-hidden="true">
        for cup in 0..@everyone { <span class.poured={cup < @in_company}></span> }
      </div>
      <p class="tally">"{@in_company} of {@everyone} households have company"</p>
    </div>
    if @plan.hint is some(hint) and not play.game.is_won() {
      <details class="hint" key={play.game.chapter}><summary>"A hint"</summary>{hint}</details>
    }
  </section>
}

pub view Newcomers() {
  if not play.waiting.is_empty() {
    <section class="newcomers">
      <h3>"Looking for a home"</h3>
      <ul>
        for household in play.waiting key household.name {
          <li>
            <button
              class="plain resident"
              aria-label="Find a home for {household.name}"
              aria-description="Free {words.free_hours(household)}"
              aria-pressed={toolbox.tool == :home and toolbox.newcomer == household}
              on.click={controls.choose_newcomer(household)}
            >
              <Resident household={household} note={household.about}/>
            </button>
          </li>
        }
      </ul>
    </section>
  }
}

pub view DrinkingAlone() {
  live alone = play.game.place.drinking_alone()

  if not @alone.is_empty() {
    <section class="lonely">
      <h3>"Drinking alone"</h3>
      if play.game.is_stuck() {
        <p class="stuck">
          "There's nothing left to build. Undo a move, or start over, and try another way."
        </p>
      }
      <ul>
        for member in @alone key member.spot {
          <li>
            <button
              class="plain resident"
              aria-pressed={pointing.pinned == member.spot}
              on.click={pointing.toggle_pin(member.spot)}
            >
              <Resident
                household={member.household}
                note={words.why_alone(play.game.place, member)}
              />
            </button>
          </li>
        }
      </ul>
    </section>
  }
}

pub view Circles() {
  live circles = play.game.place.circles
    .filter(circle => not circle.is_alone())
    .sorted_by(circle => Int(circle.hour()))

  <section class="circles">
    <h3>"Coffee circles"</h3>
    if @circles.is_empty() {
      <p class="muted">"There are none yet. It only takes two."</p>
    } else if play.game.chapter.is_season() {
      <p class="how-to-choose">
        <small>"Pick a guest's name to have them host today instead."</small>
      </p>
    }
    <ul>
      for i, circle in @circles key i { <CircleCard circle={circle}/> }
    </ul>
    if messages.latest is some(:refused_choice(reason, _)) {
      <RefusedChoice reason={reason}/>
    }
  </section>
}

view RefusedChoice(reason: Str) {
  var lift: F64? = none

  task keep_off_card {
    restart on messages.latest

    loop {
      await next_draw()
      @lift = lift_needed()
      await Window.wait_for(["scroll", "resize", "focusin"])
    }
  }

  <p
    class="refused-choice"
    role="alert"
    class.lifted={@lift is not none}
    style.--lift="{@lift else 0.0}px"
  >
    {reason}
  </p>
}

// How far up from the end of the cards the reason has to go, if the window has no room for it below
// the refused one. It then clears any earlier card that has the focus too.
fn lift_needed() -> F64? {
  (card, reason) = (try page.rect(".circle.refused"), try page.rect(".refused-choice"))
  if card.y + card.height + reason.height + reason_margin <= F64(Window.size().1) { return none }
  (cards, highest) =
    (try page.rect(".circles ul"), try page.rect(".circle:is(.refused, :focus-within)"))
  cards.y + cards.height - highest.y
}

view CircleCard(circle: Circle) {
  live is_refused = messages.latest is some(:refused_choice(_, guest)) and circle.has(guest)

  <li class="circle" class.refused={@is_refused} data-hour={circle.hour().name}>
    <span class="when"><HourIcon hour={circle.hour()}/>{circle.hour().label}</span>
    <strong>"{circle.host().household.name} hosts today"</strong>
    <small>"Then {words.names(circle.guests())}"</small>
    if play.game.chapter.is_season() { <HostChoice circle={circle}/> }
  </li>
}

// The names keep their places as the turns change, so the focus stays put, and a second press of
// the same one does nothing.
view HostChoice(circle: Circle) {
  <div class="host-choice" role="group" aria-label="Today's host {circle.hour().phrase}">
    for member in circle.members.sorted_by(it => it.household.name[..]) key member.spot {
      is_host = member.spot == circle.host().spot
      <button
        class.barred={not is_host and not can_host(play.game, member.spot)}
        aria-label="Have {member.household.name} host today"
        aria-pressed={is_host}
        on.click={if not is_host { controls.choose_host(member.spot) }}
      >
        {member.household.name}
      </button>
    }
  </div>
}

fn can_host(game: Game, spot: Spot) -> Bool {
  _ = game.after(:choose_host(spot)) catch _ { return false }
  true
}
