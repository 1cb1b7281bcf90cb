// The progress that's kept in the browser, and the check for damage to it.
import storage
import widgets/toasts
import ./messages
import ./reports
import ./rules/progress { Progress }

const save_key = "coffee"

live slot =
  storage.slot(save_key, Progress(), from_text: progress.from_text, on.outside_change: catch_up())

pub live saved = @slot.value

// The save as this tab last checked or wrote it, so that a loss is told only once.
var checked_text: Text? = none

// A save drops whatever couldn't be read, and this tab may not have heard of the damage.
pub fn change<R: Owned>(make_change: pure fn(edit Progress) -> R) -> R {
  check_for_damage()
  outcome = @slot.change(make_change)
  @checked_text = Storage.get(:local, save_key)
  outcome
}

task check_on_load { check_for_damage() }

fn catch_up() {
  messages.catch_up()
  check_for_damage()
}

// Tells the player of any loss, and copies the text. The slot does that only if none of it can be
// read.
fn check_for_damage() {
  text = Storage.get(:local, save_key) else return
  if text == @checked_text { return }
  @checked_text = text
  loss = progress.loss(text, @slot.value) else return
  _ = Storage.set(:local, "{save_key}.unread", text)
  toasts.show(reports.describe_loss(loss), kind: :warning, duration: 0s)
}
