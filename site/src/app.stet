// Close Enough for Coffee: a neighborhood of coffee circles, to be grown until nobody drinks alone.
import widgets/tabs
import widgets/tooltips
import ./caption { Caption }
import ./clock
import ./days { DayControls }
import ./map { Map }
import ./panels { Circles, DrinkingAlone, Newcomers, Story }
import ./play
import ./pointing
import ./rules/chapters { Chapter }
import ./toolbar { Toolbar }

view Page() {
  <div class="page">
    <header class="masthead">
      <h1>"Close Enough for Coffee"</h1>
      <ChapterTabs/>
    </header>
    <main>
      <tabs.Panel id="chapters" class="chapter">
        <div class="board">
          <Toolbar/>
          <div class="frame"><Map place={play.game.place}/></div>
          <div class="under-map"><Caption/><DayControls/></div>
        </div>
        <aside class="panels">
          <Story/>
          <Newcomers/>
          <DrinkingAlone/>
          <Circles/>
        </aside>
      </tabs.Panel>
    </main>
    <tooltips.Tooltips/>
  </div>
}

fn open_chapter(chapter: Chapter) {
  play.open(chapter)
  pointing.clear()
  clock.stop()
}

view ChapterTabs() {
  <tabs.Tabs
    id="chapters"
    aria-label="Chapters"
    items={Chapter.all}
    selected={play.game.chapter}
    on.select={open_chapter(value)}
  >
    view label(chapter) { "{chapter.number()}" }
  </tabs.Tabs>
}
