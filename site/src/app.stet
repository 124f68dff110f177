import browser
import icons { Icon }
import site
import widgets/dialog
import widgets/tabs
import widgets/toasts
import widgets/tooltips
import ./state/diary
import ./state/keys
import ./state/sharing
import ./state/steadying
import ./state/theater
import ./state/workshop
import ./views/calendar { Briefing, Days }
import ./views/earlier { EarlierRobots }
import ./views/help { Help }
import ./views/notebook { Notebook }
import ./views/notice { Notice }
import ./views/queue { Queue }
import ./views/stage { Stage }
import ./views/timeline { Transport }
import ./views/transcript { Transcript }
import ./views/week { Week }
import ./views/workbench { Workbench }

// The built site works from any folder.
const config = site.Config { base: "./" }

view Page() {
  var is_helping = false

  <div
    class="page"
    style.margin-bottom="{steadying.room_below}px"
    on.keydown={keys.press(event)}
    on.pointerdown={steadying.note_use(browser.event_of(event.handle))}
    on.focusin={steadying.note_use(browser.event_of(event.handle))}
  >
    <header class="masthead">
      <h1>"Three Eyebrows of Sympathy"</h1>
      <Days/>
      <div class="tools">
        <button class="ghost" aria-label="Share" on.click={sharing.copy_link()}>
          <Icon name={icons.link}/><span class="wide-only">"Share"</span>
        </button>
        <button class="ghost" aria-label="How to play" on.click={@is_helping = true}>
          <Icon name={icons.circle_question_mark}/><span class="wide-only">"How to play"</span>
        </button>
      </div>
    </header>
    <main>
      if workshop.is_starter_standing_in {
        <Notice>"Your saved robot couldn't be read, so this is the starter."</Notice>
      }
      if diary.is_unreadable {
        <Notice>"Your saved visitors couldn't be read, so the week starts again."</Notice>
      }
      <tabs.Panel id="days" class="bare">
        <Briefing/>
        <div class="desk">
          <section class="panel theater" aria-label="The stage">
            <Queue/>
            <tabs.Panel id="visitors" class="bare"><Stage/><Transport/></tabs.Panel>
          </section>
          <div class="replay">
            if theater.day == :sunday { <Notebook/> }
            <Transcript/>
          </div>
          <div class="workshop" style.margin-top="{steadying.room_above}px" tabindex="-1">
            <Workbench/>
          </div>
        </div>
      </tabs.Panel>
      <div class="overview"><Week/><EarlierRobots/></div>
    </main>
    if @is_helping { <Help on.close={@is_helping = false}/> }
    <dialog.ConfirmDialog/>
    <toasts.ToastList/>
    <tooltips.Tooltips/>
  </div>
}
