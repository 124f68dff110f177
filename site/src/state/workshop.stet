// The design that the player is working on.
import ../rules/design { MoodId }
import ../rules/starter { starter_design }

var chosen: MoodId = 1

pub live design = starter_design()
pub live selected = if @design.moods.has(@chosen) { @chosen } else { @design.start }

pub fn select(id: MoodId) { @chosen = id }
