// The controls for the mood that's selected.
import icons { Icon }
import ../rules/cue { Cue }
import ../rules/design { Exit, Mood, MoodId, max_name_length }
import ../rules/expression { Expression, convincing, read_face, strength_of }
import ../state/history
import ../state/workshop
import ./cues { CueIcon }
import ./poser { Poser }

pub view Inspector(id: MoodId) {
  mood = workshop.design.moods.get(id) else return

  <div class="inspector">
    <div class="heading"><Heading id={id} mood={mood}/></div>
    <Poser id={id} pose={mood.pose}/>
    <Looks id={id} mood={mood}/>
    <Arrows id={id}/>
  </div>
}

view Heading(id: MoodId, mood: Mood) {
  // While the field is being typed in, it may hold something that isn't a name yet.
  var typed: Text? = none
  var name_on_entry = mood.name
  live is_start = workshop.design.start == id

  <input
    aria-label="Name of the mood"
    maxlength={max_name_length}
    value={@typed else mood.name}
    on.focus={
      @name_on_entry = mood.name
      history.begin_gesture()
    }
    on.input={
      @typed = value
      workshop.rename(id, value, @name_on_entry)
    }
    on.blur={
      @typed = none
      history.end_gesture()
    }
  />
  <p class="impression">"It looks " <b>{read_face(mood.pose).label()}</b>"."</p>
  <button class="ghost small" disabled={@is_start} on.click={workshop.start_in(id)}>
    <Icon name={icons.flag}/>
    if @is_start { "Starts here" } else { "Start here" }
  </button>
  <button class="ghost small" disabled={@is_start} on.click={workshop.remove_mood(id)}>
    <Icon name={icons.trash_2}/>"Delete"
  </button>
}

// A meter for each expression in the pose. Its label is a button for that expression's stock pose.
view Looks(id: MoodId, mood: Mood) {
  live reading = read_face(mood.pose)

  <fieldset>
    <legend>"Stock poses · {convincing} is convincing"</legend>
    for expression in Expression.all {
      <div class="look" class.strongest={@reading.expression == expression} data-tone={expression}>
        <button
          class="small"
          aria-label="Pose as {expression.name}"
          data-tip={expression.how}
          on.click={workshop.use_stock_pose(id, expression)}
        >
          {expression.title()}
        </button>
        if expression == :attentive {
          <small class="note">"none of the others"</small>
        } else {
          strength = strength_of(expression, mood.pose)
          <span class="meter" aria-hidden="true">
            <span class="fill" style.width="{strength}%"></span>
            <span class="mark" style.left="{convincing}%"></span>
          </span>
          <small class="strength">{strength}</small>
        }
      </div>
    }
  </fieldset>
}

view Arrows(id: MoodId) {
  <fieldset>
    <legend>"When it hears…"</legend>
    for cue in Cue.all {
      to = workshop.design.follow(id, cue)
      <label class="exit" class.unused={to == id}>
        <span><CueIcon cue={cue}/>" {cue.label}"</span>
        <select
          aria-label="On {cue.label}"
          value={to}
          on.change={workshop.connect(Exit { from: id, cue }, value)}
        >
          <option value={id}>"stay"</option>
          for other, mood in workshop.design.moods key other {
            if other != id { <option value={other}>{mood.name}</option> }
          }
        </select>
      </label>
    }
  </fieldset>
}
