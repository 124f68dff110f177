// What a visitor says on looking up at the robot.
import ../rules/expression { Expression, read_face }
import ../rules/visit { Glance }

// `line_index` chooses the wording, so that a visitor doesn't say the same thing twice running.
pub fn remark(glance: Glance, line_index: Size) -> Text {
  hoped_for = glance.feeling.hopes_for
  seen = read_face(glance.robot.face).expression
  choices = if seen != hoped_for {
    on_wrong_look(hoped_for, seen)
  } else if glance.verdict == :touched {
    on_right_look(seen)
  } else {
    on_faint_look(seen)
  }

  wordings = choices.split('|').list()
  wordings[line_index % wordings.size]
}

table on_right_look(seen: Expression) -> Str {
  :attentive => "Good, you're listening.|What a restful face."
  :delighted => "I knew you'd be pleased!|All three! For me!|Oh, isn't it, though?"
  :sorry     => "You understand.|Thank you. Really.|Nobody else has looked at me like that."
  :concerned => "Yes. I was worried too.|You see where this is going."
  :amused    => "You get it!|Finally, someone with a sense of humor."
  :outraged  => "I know! The nerve!|Thank you! That's what I said!"
}

table on_faint_look(seen: Expression) -> Str {
  :delighted              => "You could look a bit more pleased.|Is that as high as they go?"
  :sorry                  => "It's sinking in, I see.|You seem slightly sorry."
  :concerned              => "You should be more worried than that.|It's worse than you think."
  :amused                 => "That was a polite one.|It usually gets more."
  :outraged or :attentive => "Only mildly annoyed?|I'd hoped for more fury."
}

table on_wrong_look(hoped_for: Expression, seen: Expression) -> Str {
  :sorry     | :delighted => "Why do you look so pleased?|Are you enjoying this?|You're beaming. At this."
  :sorry     | :amused    => "You think that's funny?|I wasn't really joking."
  :sorry     | :concerned => "Yes. It's what you feared.|It's too late to worry now."
  :outraged  | :delighted => "Whose side are you on?|Don't you dare be pleased."
  :outraged  | :amused    => "It isn't a joke to me.|Oh, it's funny, is it?"
  :delighted | :amused    => "It's not a joke, but thank you.|I'm serious!"
  :amused    | :delighted => "It's a joke, not a promotion.|Glad you're glad, I suppose."
  :concerned | :delighted => "I did say “but”.|I wouldn't celebrate yet."
  :concerned | :sorry     => "Nothing's happened yet!|Don't spoil the ending."
  _          | :attentive => "Is this thing on?|Nothing? Nothing at all?"
  _          | :delighted => "I haven't told you anything yet.|What are you so happy about?"
  _          | :sorry     => "Who died?|Why the long eyebrows?"
  _          | :concerned => "Do you know something I don't?|What's that middle one for?"
  _          | :amused    => "Have I got something on my face?|What's so funny?"
  _          | :outraged  => "What have I done?|There's no need to glare."
}
