// Each section's arrival, lag and soak at each milestone.
import ../logbook
import ../milestones
import ./milestone_editor { MilestoneEditor }

pub view Timings() {
  <section class="timings">
    <h2>"Arrivals and soaks"</h2>
    // The key clears what was typed, or refused, in the other scale.
    <MilestoneEditor key={logbook.shown.scale}/>
    if milestones.chosen.is_empty() {
      <p>"There are no milestones. To add one, type a temperature above and press Add."</p>
    }
  </section>
}
