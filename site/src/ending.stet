// The end of a chapter.
import icons { Icon }
import ./play
import ./rules/chapters { Chapter }
import ./words

pub view Ending(on.continue_to: Chapter) {
  <div class="ending" role="status">
    if play.game.is_won() {
      <div class="ribbon">
        <p>
          <strong>"Nobody drinks alone"</strong>
          <small>"“Nu, buna tetu!” Come, drink coffee!"</small>
        </p>
        if play.game.chapter.next() is some(next) {
          <button class="primary" on.click={on.continue_to(next)}>
            "Next chapter" <Icon name={icons.arrow_right}/>
          </button>
        }
      </div>
    } else if play.game.is_over() {
      <Shortfall/>
    }
  </div>
}

// Why a season wasn't won.
view Shortfall() {
  written = play.game.diary else return
  missed = play.game.yet_to_host().map(person => Text(person.called))

  <p class="shortfall">
    <strong>"The season ended with {words.lonely_cups(written.lonely_cups())}."</strong>
    if missed.is_empty() { " Everyone hosted." } else { " {words.listed(missed)} never hosted." }
  </p>
}
