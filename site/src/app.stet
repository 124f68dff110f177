import widgets/toasts
import widgets/tooltips
import ./state/keys
import ./views/stage { Stage }
import ./views/timeline { Transport }
import ./views/transcript { Transcript }
import ./views/workbench { Workbench }

view Page() {
  <div class="page" on.keydown={keys.press(event)}>
    <header class="masthead"><h1>"Three Eyebrows of Sympathy"</h1></header>
    <main>
      <section class="panel theater" aria-label="The stage">
        <Stage/>
        <Transport/>
      </section>
      <div class="replay"><Transcript/></div>
      <div class="workshop"><Workbench/></div>
    </main>
    <toasts.ToastList/>
    <tooltips.Tooltips/>
  </div>
}
