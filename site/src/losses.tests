import test_tabs { BrowserTab, css, open_tab, wait }
import ./helpers { tally, use }

with test_tabs

fn notices(tab: BrowserTab) -> List<Text> { tab.texts(css(".toast")) }

fn saved_text(tab: BrowserTab) -> Text {
  tab.stored(:local, "coffee") else panic("nothing was saved")
}

fn open_chapter(tab: BrowserTab, number: Str) { tab.click(css(".chapter-number", text: number)) }

const fences_lost = "Some of your saved progress couldn't be read. "
  + "Chapter 2, “Over the fence”, has started afresh."

test "a chapter that's lost is named, whichever is open, until the notice is dismissed" {
  tab = open_tab("/")
  tab.set_frame_rate(1)
  use(tab, "Home", ["N3", "L9", "D8"])
  open_chapter(tab, "2")
  use(tab, "Gate", ["F3"])
  open_chapter(tab, "1")
  tab.store(:local, "coffee", saved_text(tab).replace("Hirut", "Hiruth"), is_heard: false)
  tab.reload()
  expect notices(tab) == [fences_lost]
  expect tab.is_visible("Nobody drinks alone") and tab.count(css("[aria-selected=true] .won")) == 1
  wait(5m)
  open_chapter(tab, "2")
  expect notices(tab) == [fences_lost] and tally(tab) == "2 of 10 households have company"
  tab.click("Dismiss")
  use(tab, "Gate", ["F3"])
  expect notices(tab) == []
  tab.reload()
  expect notices(tab) == [] and tally(tab) == "4 of 10 households have company"
}
