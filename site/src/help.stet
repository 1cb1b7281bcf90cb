// How to play.
import icons { Icon }
import widgets/dialog
import widgets/shortcuts
import ./keys
import ./people { HourIcon }
import ./rules/circle
import ./rules/household { Hour }
import ./rules/land { Square }
import ./rules/walks

pub view Help() {
  var is_open = false

  <button class="ghost help" aria-label="How to play" on.click={@is_open = true}>
    <Icon name={icons.circle_question_mark}/><span>"How to play"</span>
  </button>
  if @is_open {
    <dialog.Dialog class="guide" aria-labelledby="guide-title" on.close={@is_open = false}>
      <h2 id="guide-title" tabindex="-1" autofocus>"Leave nobody drinking alone"</h2>
      <p>
        "In Ethiopia, roasting coffee and calling the neighbors over is a cherished custom. "
        "In this invented corner of Addis Ababa, you build, and the households form their own circles."
      </p>
      <Rules/>
      <Walking/>
      <Seasons/>
      <Choosing/>
      <h3>"On a touch screen"</h3>
      <p>"Tap a square to see what would happen, and then press the button that appears."</p>
      <h3>"Keys"</h3>
      <p>"On the map, the arrow keys move and Enter builds."</p>
      <shortcuts.Sheet commands={keys.commands}/>
      <footer>
        <button class="primary" on.click={@is_open = false}>"Back to the coffee"</button>
      </footer>
    </dialog.Dialog>
  }
}

view Rules() {
  <h3>"Circles"</h3>
  <ul>
    <li>
      "Every two members live within a walk of {walks.easy_minutes} minutes, and all share a free hour."
    </li>
    <li>
      "A newcomer joins the smallest circle that suits them, or the older if two are tied. "
      "Someone alone counts as the smallest of all, and {circle.max_size} is full."
    </li>
    <li>
      "Whoever is alone looks again each time you build, and the latest housed looks first. "
      "Nothing you build may split a circle."
    </li>
    <li>"Everyone hosts once before anyone hosts twice. Smoke marks today's host."</li>
  </ul>
  <p>"The four marks under a name are the hours at which that household is free."</p>
  <p class="key">
    for hour in Hour.all {
      <span data-hour={hour.name}><HourIcon hour={hour}/>{hour.label}</span>
    }
  </p>
}

view Walking() {
  <h3>"Minutes to cross a square"</h3>
  <dl class="crossings">
    for square in [Square.grass, Square.lane, Square.gate, Square.yard] {
      minutes = square.minutes else continue
      <div data-square={square.name}><dt>{square.label}</dt><dd>"{minutes}"</dd></div>
    }
  </dl>
  <p>
    "Shade takes a minute off, down to 1. Nobody walks diagonally, or through a home or a tree. "
    "Click a home to see how far its people can get."
  </p>
}

view Seasons() {
  <h3>"Seasons"</h3>
  <ul>
    <li>
      "Chapters 8 to 10 last a fixed number of days. The calendar shows from the start who will "
      "arrive, whose hours will change, and who will move away and leave an empty plot."
    </li>
    <li>
      "End day writes the day into the diary. Each household that's alone or still waiting is one "
      "lonely cup. Undo takes a day back, and Watch never ends one."
    </li>
    <li>
      "Each morning the turns move on, then the news comes, and then whoever is alone looks again. "
      "Someone with new hours leaves their circle if it no longer shares one. If a leaver was due "
      "to host, the next in line does."
    </li>
    <li>
      "To win, end the last day with no lonely cup, and with everyone in the diary as a host, even "
      "those who have left. A newcomer's turn comes after those who are still waiting for their first, "
      "unless you choose them sooner."
    </li>
  </ul>
}

view Choosing() {
  <h3>"Choosing today's host"</h3>
  <ul>
    <li>
      "In a season, pick a guest's name on a circle's card to have them host today. Click it, tap it, "
      "or Tab to it and press Enter. They change places with the host, and nobody else moves."
    </li>
    <li>
      "It costs nothing, and you can choose again until the day ends. Only the last choice counts as "
      "hosting, and the turns go on from the new order."
    </li>
    <li>
      "Everyone still hosts once before anyone hosts twice. So a guest who has already hosted the "
      "circle has to wait their turn, and no choice may give the host another turn ahead of a "
      "newcomer. A name with a dashed outline would be refused, and picking it says why."
    </li>
  </ul>
}
