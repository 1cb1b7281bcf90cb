// Where the reason for a refused choice of host goes, since the caption may be a screen away. It
// follows the circles' cards, and sticks to the window's bottom if they run past it. Where that
// would cover its own card, it's lifted to just above that card. The style sheet has only its look.
import page
import ./messages

// What the reason leaves between itself and a card, and between itself and the window's bottom.
const card_gap_rem = 0.4
const window_gap_rem = 0.5

// The room that it needs below a card, beyond its own height. That's both gaps, which come to 14.4
// pixels at the usual size of text, and a little to spare.
const both_gaps_px = 16.0

pub view RefusedChoice(reason: Str) {
  var lift_px: F64? = none

  task keep_off_card {
    restart on messages.latest

    loop {
      await next_draw()
      @lift_px = lift_needed()
      await Window.wait_for(["scroll", "resize", "focusin"])
    }
  }

  // A lifted one also rises by its own height, by the gap that it had above it, and by a new one
  // below it.
  <p
    class="refused-choice"
    role="alert"
    style.position="sticky"
    style.margin-top="{card_gap_rem}rem"
    style.bottom={if @lift_px is none { "{window_gap_rem}rem" } else { "auto" }}
    style.translate={
      if @lift_px is some(lift) {
        "0 calc(-100% - {2.0 * card_gap_rem}rem - {lift}px)"
      } else {
        "none"
      }
    }
  >
    {reason}
  </p>
}

// How far up from the end of the cards the reason has to go, if the window has no room for it below
// the refused one. It then clears any earlier card that has the focus too.
fn lift_needed() -> F64? {
  (card, reason) = (try page.rect(".circle.refused"), try page.rect(".refused-choice"))
  if card.y + card.height + reason.height + both_gaps_px <= F64(Window.size().1) { return none }
  (cards, highest) =
    (try page.rect(".circles ul"), try page.rect(".circle:is(.refused, :focus-within)"))
  cards.y + cards.height - highest.y
}
