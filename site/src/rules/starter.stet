// The design that the robot is delivered with. It has never heard of bad news.
import ./design { Design, Exit, Mood, Spot }
import ./expression { Expression }

pub fn starter_design() -> Design {
  listening = Mood {
    name: "Listening",
    pose: Expression.attentive.stock_pose(),
    spot: Spot { x: 130, y: 210 },
  }

  delighted = Mood {
    name: "Delighted",
    pose: Expression.delighted.stock_pose(),
    spot: Spot { x: 390, y: 120 },
  }

  var design = Design(listening)
  id = design.add(delighted) else panic("a new design has free sockets")
  design.connect(Exit { from: design.start, cue: :good_news }, id)
  design
}
