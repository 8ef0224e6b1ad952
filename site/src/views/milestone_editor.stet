// The list of milestones, and the field that adds one.
import icons { Icon }

import ../logbook
import ../milestones
import ../rules/milestone { Refusal }

pub view MilestoneEditor() {
  var typed = ""
  var refusal: Refusal? = none

  fn add() {
    milestones.add(@typed) catch reason {
      @refusal = reason
      return
    }

    (@typed, @refusal) = ("", none)
  }

  <div class="milestone-editor">
    // This takes the focus when the button that had it is removed.
    <ul aria-label="Milestones" tabindex="-1">
      for degrees in milestones.chosen {
        label = logbook.shown.scale.label(degrees)
        <li>
          <button
            aria-label="Remove {label}"
            on.click={
              milestones.remove(degrees)
              @refusal = none
            }
          >
            {label}<Icon name={icons.x}/>
          </button>
        </li>
      }
    </ul>
    <form on.submit={add()}>
      <input
        aria-label="New milestone"
        aria-invalid={@refusal is not none}
        placeholder="Milestone, {logbook.shown.scale.symbol}"
        inputmode="numeric"
        autocomplete="off"
        value={edit @typed}
        on.input={@refusal = none}
      />
      <button>"Add"</button>
    </form>
    if @refusal is some(refusal) { <p role="alert" class="danger">{refusal.message}</p> }
  </div>
}
