import widgets/tabs
import widgets/toasts
import widgets/tooltips
import ./state/keys
import ./state/theater
import ./views/calendar { Briefing, Days }
import ./views/notebook { Notebook }
import ./views/queue { Queue }
import ./views/stage { Stage }
import ./views/timeline { Transport }
import ./views/transcript { Transcript }
import ./views/workbench { Workbench }

view Page() {
  <div class="page" on.keydown={keys.press(event)}>
    <header class="masthead">
      <h1>"Three Eyebrows of Sympathy"</h1>
      <Days/>
    </header>
    <main>
      <tabs.Panel id="days" class="bare">
        <Briefing/>
        <div class="desk">
          <section class="panel theater" aria-label="The stage">
            <Queue/>
            <tabs.Panel id="visitors" class="bare"><Stage/><Transport/></tabs.Panel>
          </section>
          <div class="replay">
            if theater.day == :sunday { <Notebook/> }
            <Transcript/>
          </div>
          <div class="workshop"><Workbench/></div>
        </div>
      </tabs.Panel>
    </main>
    <toasts.ToastList/>
    <tooltips.Tooltips/>
  </div>
}
