// Close Enough for Coffee: a neighborhood of coffee circles, to be grown until nobody drinks alone.
import icons { Icon }
import widgets/dialog
import widgets/tabs
import widgets/toasts
import widgets/tooltips
import ./caption { Caption }
import ./circle_cards { Circles }
import ./controls
import ./days { DayControls }
import ./ending { Ending }
import ./help { Help }
import ./keys
import ./map { ZoomableMap }
import ./panels { DrinkingAlone, Newcomers, Story }
import ./play
import ./rules/chapters { Chapter }
import ./saves
import ./seasons { Calendar, DiaryPages, Standings }
import ./toolbar { Toolbar }

// No control starts a chapter over unless the player has been asked, and has said yes.
claim before play.start_over() { dialog.confirm returned true }

// Nothing else writes the save, so nothing can go round that question or controls.stet.
claim never uses saves.change except [
  play.start_over, controls.open_chapter, controls.press_square, controls.choose_host,
  controls.next_day, controls.end_day, controls.undo, controls.redo,
]

// Every control redoes by the one way that clears the caption for its words.
claim never uses play.redo_move except [controls.redo]

view Page() {
  <div class="page" on.keydown={keys.press(event)}>
    <header class="masthead">
      <h1>"Close Enough for Coffee"</h1>
      <ChapterTabs/>
      <Help/>
    </header>
    <main>
      <tabs.Panel id="chapters" class="chapter">
        <div class="board">
          <Toolbar/>
          <ZoomableMap key={play.game.chapter}/>
          <div class="caption-and-days"><Caption/><DayControls/></div>
        </div>
        <aside class="panels">
          <Ending on.continue_to={continue_to(value)}/>
          <Story/>
          <Standings/>
          <Newcomers/>
          <Calendar/>
          <DrinkingAlone/>
          <Circles/>
          <DiaryPages/>
        </aside>
      </tabs.Panel>
    </main>
    <dialog.ConfirmDialog/>
    <toasts.ToastList/>
    <tooltips.Tooltips/>
  </div>
}

// The button that was pressed is about to go, so the focus moves to the new chapter's title.
fn continue_to(chapter: Chapter) {
  controls.open_chapter(chapter)
  Window.focus("chapter-title")
}

view ChapterTabs() {
  <tabs.Tabs
    id="chapters"
    aria-label="Chapters"
    items={Chapter.all}
    selected={play.game.chapter}
    on.select={controls.open_chapter(value)}
  >
    view label(chapter) {
      <span class="chapter-number" data-tip={chapter.plan().title}>"{chapter.number()}"</span>
      if play.won_chapters.has(chapter) {
        <span class="won" role="img" aria-label="finished"><Icon name={icons.check}/></span>
      }
    }
  </tabs.Tabs>
}
