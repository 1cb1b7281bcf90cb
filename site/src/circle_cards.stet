// The panel with a card for each circle. In a season, its names choose today's host.
import ./controls
import ./messages
import ./people { HourIcon }
import ./play
import ./refused_choice { RefusedChoice }
import ./rules/circle { Circle }
import ./rules/game { Game }
import ./rules/grid { Spot }
import ./words

pub view Circles() {
  live circles = play.game.place.circles
    .filter(circle => not circle.is_alone())
    .sorted_by(circle => Int(circle.hour()))

  <section class="circles">
    <h3>"Coffee circles"</h3>
    if @circles.is_empty() {
      <p class="muted">"There are none yet. It only takes two."</p>
    } else if play.game.chapter.is_season() {
      <p class="how-to-choose">
        <small>"Pick a guest's name to have them host today instead."</small>
      </p>
    }
    <ul>
      for i, circle in @circles key i { <CircleCard circle={circle}/> }
    </ul>
    if messages.latest is some(:refused_choice(reason, _)) {
      <RefusedChoice reason={reason}/>
    }
  </section>
}

view CircleCard(circle: Circle) {
  live is_refused = messages.latest is some(:refused_choice(_, guest)) and circle.has(guest)

  <li class="circle" class.refused={@is_refused} data-hour={circle.hour().name}>
    <span class="when"><HourIcon hour={circle.hour()}/>{circle.hour().label}</span>
    <strong>"{circle.host().household.name} hosts today"</strong>
    <small>"Then {words.names(circle.guests())}"</small>
    if play.game.chapter.is_season() { <HostChoice circle={circle}/> }
  </li>
}

// The names keep their places as the turns change, so the focus stays put, and a second press of
// the same one does nothing.
view HostChoice(circle: Circle) {
  <div class="host-choice" role="group" aria-label="Today's host {circle.hour().phrase}">
    for member in circle.members.sorted_by(it => it.household.name[..]) key member.spot {
      is_host = member.spot == circle.host().spot
      <button
        class.barred={not is_host and not can_host(play.game, member.spot)}
        aria-label="Have {member.household.name} host today"
        aria-pressed={is_host}
        on.click={if not is_host { controls.choose_host(member.spot) }}
      >
        {member.household.name}
      </button>
    }
  </div>
}

fn can_host(game: Game, spot: Spot) -> Bool {
  _ = game.after(:choose_host(spot)) catch _ { return false }
  true
}
