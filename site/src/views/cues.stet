// The picture that stands for each cue, wherever one is shown.
import icons { Icon }
import ../rules/cue { Cue }

pub table icon_of(cue: Cue) -> icons.Drawing {
  :good_news => icons.sun
  :loss      => icons.cloud_rain
  :warning   => icons.triangle_alert
  :joke      => icons.laugh
  :pause     => icons.ellipsis
  :complaint => icons.angry
}

pub view CueIcon(cue: Cue) {
  <span class="cue-icon" data-tone={cue}><Icon name={icon_of(cue)}/></span>
}
