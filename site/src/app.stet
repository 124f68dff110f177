import ./state/theater
import ./views/stage { Stage }

view Page() {
  <main class="flow narrow">
    <h1>"Three Eyebrows of Sympathy"</h1>
    <section class="panel" aria-label="The stage">
      <Stage/>
      if theater.is_playing {
        <button on.click={theater.pause()}>"Pause"</button>
      } else {
        <button on.click={theater.play()}>"Play"</button>
      }
    </section>
  </main>
}
