// How cues are shown, wherever they appear.
import icons { Icon }
import ../rules/cue { Cue }
import ../rules/script { Word }

pub table icon_of(cue: Cue) -> icons.Drawing {
  :good_news => icons.sun
  :loss      => icons.cloud_rain
  :warning   => icons.triangle_alert
  :joke      => icons.laugh
  :pause     => icons.ellipsis
  :complaint => icons.angry
}

pub view CueIcon(cue: Cue) {
  <span class="cue-icon" data-tone={cue}><Icon name={icon_of(cue)}/></span>
}

pub view Vocabulary() {
  <dl>
    for cue in Cue.all {
      <dt><CueIcon cue={cue}/>" {cue.label}"</dt>
      <dd>
        if cue == :pause { "three dots by themselves" } else { {cue.words.replace(" ", ", ")} }
      </dd>
    }
  </dl>
}

// A word of a story, which is marked if it's a cue.
pub view MarkedWord(word: Word) {
  match word.cue {
    some(:pause) => <i><CueIcon cue={:pause}/>" (a long pause)"</i>
    some(cue) => <b class="cue-word"><CueIcon cue={cue}/>"{word.text}"</b>
    none => "{word.text}"
  }
}
