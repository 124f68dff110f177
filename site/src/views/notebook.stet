// Where the player writes a story of their own.
import ../rules/cue { grave_words }
import ../state/notebook
import ./cues { Vocabulary }
import ./notice { Notice }

const max_story_length = 1500

pub view Notebook() {
  <section class="panel notebook" aria-label="Your story">
    if notebook.is_unreadable {
      <Notice>"Your saved story couldn't be read, so this is the sample."</Notice>
    }
    <label>
      "Your story, a sentence to a line"
      <textarea
        rows="5"
        maxlength={max_story_length}
        value={notebook.story}
        on.input={notebook.write(value)}
      ></textarea>
    </label>
    <small>"Your stand-in takes every cue at face value, in order."</small>
    <details>
      <summary>"The words that the robot knows"</summary>
      <Vocabulary/>
      <p>
        "These losses always leave a visitor grieving: " <b>{grave_words.join(", ")}</b>
        ". The others are a relief after a complaint. The robot hears every one as just a loss."
      </p>
    </details>
  </section>
}
