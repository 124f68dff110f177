// The panel in which the robot is designed.
import ./diagram { Diagram }

pub view Workbench() {
  <section class="panel" aria-label="The robot's mind">
    <header><h2>"The robot's mind"</h2></header>
    <Diagram/>
  </section>
}
