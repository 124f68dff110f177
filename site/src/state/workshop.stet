// The design that the player is working on.
import ../rules/starter { starter_design }

pub live design = starter_design()
