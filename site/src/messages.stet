// What the page has to say of the last thing that happened. The caption shows it, unless a square
// is being previewed.
import ./play { Milestone }
import ./rules/grid { Spot }

// A refused choice of host is told beside the card of the guest who lives at `guest` too.
pub type Message =
  | report(Text)
  | milestone(Milestone)
  | refusal(Text)
  | refused_choice(reason: Text, guest: Spot)

pub fn Message.text(self) -> Text {
  match self {
    :report(text) | :refusal(text) | :refused_choice(text, _) => text
    :milestone(:end_day(text)) | :milestone(:choice_of_host(text)) => text
    :milestone(:start_over) =>
      "The chapter starts over. Until you reload, Undo will bring back what you had."
  }
}

pub fn Message.is_refusal(self) -> Bool { self is :refusal(_) | :refused_choice(_, _) }

pub var latest: Message? = none

pub fn show(message: Message?) { @latest = message }
pub fn clear() { @latest = none }

// Another tab has saved. Only a milestone's words stay, and only if the chapter is as it left it.
pub fn catch_up() {
  if @latest is not some(:milestone(_)) or play.milestone is none { clear() }
}
