// The calendar's controls, and what the map shows while the day is being watched.
import icons { Icon }
import ./art/gathering { Gathering }
import ./art/layout
import ./clock
import ./controls
import ./play

pub live turn_label = if play.game.chapter.is_season() { "End day" } else { "Next day" }

pub view DayControls() {
  live last_day = play.game.chapter.plan().calendar.size

  <div class="days" role="group" aria-label="Days">
    <p class="today">
      <strong>
        "Day {play.game.place.day}"
        if play.game.chapter.is_season() { " of {@last_day}" }
      </strong>
      if clock.is_running { <small>{clock.hour.label}</small> }
    </p>
    <button on.click={clock.toggle()}>
      <Icon name={if clock.is_running { icons.square } else { icons.play }}/>
      if clock.is_running { "Stop" } else { "Watch" }
    </button>
    <button on.click={controls.turn_day()}><Icon name={icons.skip_forward}/>{@turn_label}</button>
  </div>
}

// The style sheet tints this by the hour.
pub view Daylight() {
  <rect
    class="daylight"
    y={-layout.sky_height}
    width={layout.width}
    height={layout.height + layout.sky_height}
  />
}

pub view Gatherings() {
  if not clock.is_running { return }
  for circle in clock.meeting key circle.host().spot {
    <Gathering land={play.game.place.land} circle={circle} elapsed={clock.elapsed}/>
  }
}
