// The passing of the day, while the player watches. Only the turn of the day changes the game.
import ./controls
import ./play
import ./rules/circle { Member }
import ./rules/household { Hour }

const hour_ms = 6000.0

// An hour in which no circle meets goes by faster.
const quiet_hour_ms = 1500.0

pub var is_running = false
pub var hour = Hour.morning

// How much of the hour has gone, from 0 to 1.
pub var elapsed = 0.0

// When each of today's hosts had their guests round. A newcomer may move a circle to a later hour,
// and its host mustn't then have a second turn.
var hosted_at = Map<Member, Hour>()

// The circles that are having coffee now.
pub live meeting = play.game.place.circles.filter(circle => {
  circle.meets_at(@hour) and (@hosted_at.get(circle.host()) else @hour) == @hour
})

live is_quiet = @meeting.is_empty()

pub fn start() {
  @is_running = true
  dawn()
}

pub fn stop() { @is_running = false }

pub fn toggle() {
  if @is_running { stop() } else { start() }
}

pub fn dawn() { (@hour, @elapsed, @hosted_at) = (:morning, 0.0, Map()) }

task tick {
  run while @is_running

  var last_frame = await Window.next_frame()
  loop {
    now = await Window.next_frame()
    for host in @meeting.map(circle => copy circle.host()) {
      if not @hosted_at.has(host) { @hosted_at[host] = @hour }
    }

    // A hidden tab gets no frames, and shouldn't catch up when it's shown again.
    @elapsed += min(now - last_frame, 250.0) / if @is_quiet { quiet_hour_ms } else { hour_ms }
    last_frame = now
    if @elapsed >= 1.0 { next_hour() }
  }
}

// Watching never ends a day of a season.
fn next_hour() {
  next = Hour.all.get(Int(@hour) + 1) else {
    return if play.game.chapter.is_season() { stop() } else { controls.next_day() }
  }

  (@hour, @elapsed) = (next, 0.0)
}
