// The diagram that the player draws: moods, each with a pose, and the arrows between them.
import json { Json }
import ./cue { Cue }
import ./face { Face }

pub const max_moods = 8
pub const max_name_length = 14
pub const board_width = 800
pub const board_height = 440

// The robot has a socket for each mood, and a mood is known by its socket.
pub type MoodId = Int where 0 <= it < max_moods
pub type Name = Text where 1 <= it.char_count() <= max_name_length

pub data Spot is Json { x: Int, y: Int } where 0 <= x <= board_width and 0 <= y <= board_height
pub data Mood is Json { name: Name, pose: Face, spot: Spot }

// Where an arrow begins. Arrows are kept under this key, so a mood can't have two for one cue.
pub data Exit is Json { from: MoodId, cue: Cue }

pub type Design {
  pub readonly moods: Map<MoodId, Mood>,
  pub readonly arrows: Map<Exit, MoodId>,
  pub readonly start: MoodId,
}
  claim @moods.has(@start)
  claim every exit, to in @arrows { @moods.has(exit.from) and @moods.has(to) and to != exit.from }

pub Design is Json

pub fn Design.new(first: Mood) -> Design {
  var moods = Map<MoodId, Mood>()
  moods[0] = first
  Design { moods, arrows: Map(), start: 0 }
}

pub fn Design.mood(self, id: MoodId) -> read Mood {
  require @moods.has(id)

  @moods.get(id) else panic("no mood has this id")
}

// The mood that a cue leads to. If it has no arrow from here, the robot stays as it is.
pub fn Design.follow(self, from: MoodId, cue: Cue) -> MoodId {
  claim if @moods.has(from) { @moods.has(result) }

  @arrows.get(Exit { from, cue }) else from
}

// Returns none if every socket is taken.
pub fn Design.add(edit self, mood: Mood) -> MoodId? {
  claim (result is none) == (every id: MoodId { (old @moods).has(id) })
  claim if result is some(id) { not (old @moods).has(id) and @moods.get(id) == mood }
  claim every id: MoodId { result == id or @moods.get(id) == (old @moods).get(id) }
  claim identical(@arrows, old @arrows) and @start == old @start

  for id in 0..max_moods {
    if not @moods.has(id) {
      @moods[id] = mood
      return id
    }
  }

  none
}

// Changes a mood's name, pose or spot, if the mood is still there.
pub fn Design.revise(edit self, id: MoodId, mood: Mood) {
  claim if (old @moods).has(id) { @moods.get(id) == mood } else { identical(self, old self) }
  claim every other: MoodId { other == id or @moods.get(other) == (old @moods).get(other) }
  claim identical(@arrows, old @arrows) and @start == old @start

  if @moods.has(id) { @moods[id] = mood }
}

// Removes a mood with its arrows, and no others. The mood that the robot starts in has to stay.
pub fn Design.remove(edit self, id: MoodId) {
  claim if id == old @start { identical(self, old self) } else { not @moods.has(id) }
  claim every other: MoodId { other == id or @moods.get(other) == (old @moods).get(other) }
  claim every exit, to in old @arrows { exit.from == id or to == id or @arrows.get(exit) == to }
  claim every exit, to in @arrows { (old @arrows).get(exit) == to }
  claim @start == old @start

  if id == @start { return }
  @arrows.retain((exit, to) => exit.from != id and to != id)
  @moods.retain((other, _) => other != id)
}

// Aims a cue at a mood, in place of any arrow that it had. Aiming it at its own mood removes it.
pub fn Design.connect(edit self, exit: Exit, to: MoodId) {
  claim if @moods.has(exit.from) and @moods.has(to) { @follow(exit.from, exit.cue) == to }
  claim if not @moods.has(exit.from) or not @moods.has(to) { @arrows == old @arrows }
  claim every other: Exit {
    other == exit or @arrows.get(other) == (old @arrows).get(other)
  }

  claim identical(@moods, old @moods) and @start == old @start

  if to == exit.from {
    @arrows.retain((other, _) => other != exit)
  } else if @moods.has(exit.from) and @moods.has(to) {
    @arrows[exit] = to
  }
}

pub fn Design.start_in(edit self, id: MoodId) {
  claim @start == if @moods.has(id) { id } else { old @start }
  claim identical(@moods, old @moods) and identical(@arrows, old @arrows)

  if @moods.has(id) { @start = id }
}
