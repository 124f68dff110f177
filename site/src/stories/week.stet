// The robot's working week. Each day brings a new twist that stories can take.
import json { Json }
import ./story { Part }

pub table Day | label: Str  | place: Str {
  monday      | "Monday"    | "The park bench"
  tuesday     | "Tuesday"   | "The bus stop"
  wednesday   | "Wednesday" | "The pub"
  thursday    | "Thursday"  | "The waiting room"
  friday      | "Friday"    | "The complaints desk"
  saturday    | "Saturday"  | "The night train"
  sunday      | "Sunday"    | "At home"
}

pub Day is Json

// On Sunday nobody visits, and the player tells the story.
pub const workdays: List<Day> = Day.all.filter(day => day != :sunday)

pub table Day.briefing(self) -> Str {
  :monday    => "People bring good news, and it doesn't last. The factory only taught the robot delight."
  :tuesday   => "Bad news comes at the very end of a sentence here. A “but” is your only warning, and it's sometimes a false alarm."
  :wednesday => "Everyone's a comedian. A joke wants an amused look, unless it's the brave kind that follows a loss."
  :thursday  => "After a loss and a pause, people are still sad, but ready to be cheered up. The robot will need a mood for that."
  :friday    => "After a complaint, everything is upside down. Good news is galling, and a loss is a treat."
  :saturday  => "It's a long way, and nobody can sleep. They're going to tell you everything."
  :sunday    => "No visitors, and no stars. Write a story of your own, and see how the robot takes it."
}

// A plot for each of the day's visitors.
pub fn Day.plots(self) -> List<List<Part>> {
  match self {
    :monday => [
      [:news, :more, :loss, :aftermath],
      [:small_talk, :news, :loss, :aftermath],
      [:small_talk, :news, :more, :loss],
    ]
    :tuesday => [
      [:news, :more, :warning, :blow, :aftermath],
      [:small_talk, :news, :warning, :reprieve, :relapse, :blow],
      [:news, :warning, :reprieve, :more, :relapse, :blow, :aftermath],
    ]
    :wednesday => [
      [:news, :joke, :warning, :blow, :brave_joke],
      [:small_talk, :news, :joke, :more, :loss, :silver_lining],
      [:news, :more, :joke, :loss, :brave_joke, :silver_lining],
    ]
    :thursday => [
      [:news, :warning, :blow, :brave_joke, :pause, :last_laugh],
      [:news, :loss, :silver_lining, :pause, :news, :more, :warning, :blow],
      [:small_talk, :news, :loss, :pause, :last_laugh, :news, :joke, :loss],
    ]
    :friday => [
      [:small_talk, :complaint, :detail, :luck, :riddance],
      [:complaint, :luck, :riddance, :news, :warning, :blow],
      [:news, :loss, :pause, :complaint, :detail, :luck, :riddance],
    ]
    :saturday => [
      [:small_talk, :news, :joke, :warning, :pause, :blow, :pause, :complaint, :luck, :riddance],
      [:complaint, :riddance, :news, :warning, :reprieve, :joke, :relapse, :blow, :silver_lining],
      [
        :news, :more, :complaint, :detail, :riddance, :news, :loss, :brave_joke, :pause,
        :last_laugh,
      ],
    ]
    :sunday => []
  }
}
