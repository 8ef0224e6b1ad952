// The button and the dialog for pasting a log. keeping.stet decides when they have to ask first.
import browser
import icons { Icon }
import router
import uploads
import extra/code_view
import widgets/dialog

import ../keeping { Pasted }
import ../logbook { Sample }
import ../replay
import ../rules/firing { Scale }
import ../rules/problems { Problem }

const most_problems_listed = 4
const largest_file = 2_000_000

const example = """
  # Spring firing
  Time, Firebox, Middle, Top, Notes
  Fri 18:00, 20, 18, 18, Lit
  18:45, 95, -, 21
  19:20, 160, 64, 30
  """

// The draft outlasts the dialog, so that a stray Escape loses nothing.
var draft = Pasted {}
var is_open = false

task guard_unsaved_work {
  run while keeping.has_unsaved_work(@draft)

  await router.ask_before_leaving("Your log hasn't been saved. Leave anyway?")
}

// Why the last try was refused, and the draft that was tried.
var refused: (Pasted, List<Problem>)? = none
var file_notice = ""

live problems: List<Problem> = @refused?.1 else []

// The marks go once the text is edited, since its lines may have moved.
live marks: List<code_view.Mark> = if @refused?.0 == @draft {
  lines = @draft.text.lines()
  @problems.filter_map(problem => {
    code_view.Mark { line: problem.line, start: 0, end: (try lines.get(problem.line - 1)).size }
  })
} else {
  []
}

fn open() {
  if keeping.begin_editing(@draft) is some(log) { start_from(log) }
  @is_open = true
}

fn start_from(log: Pasted) {
  @draft = log
  clear_complaints()
}

fn clear_complaints() {
  @refused = none
  @file_notice = ""
}

fn submit() {
  clear_complaints()
  if keeping.warns_before_saving() { return }
  logbook.keep(@draft) catch refusal {
    @refused = (@draft, refusal.problems)
    return
  }

  @is_open = false
  replay.reset()
  replay.toggle_playing()
}

action open_file(file: File) {
  restart if running

  if Files.size(file) <= largest_file and await Files.read_text(file) is some(text) {
    if keeping.has_unsaved_work(@draft)
        and not window.confirm("Replace your unsaved text with this file?") {
      return
    }

    start_from(Pasted { text, scale: @draft.scale })
  } else {
    @file_notice = "That isn't a text file of up to 2 MB. Try saving the log as CSV (UTF-8)."
  }
}

pub view Editor() {
  <button on.click={open()}>
    <Icon name={icons.notebook_pen}/>
    if keeping.own_log.text.is_empty() { "Paste your log" } else { "Edit your log" }
  </button>
  if @is_open {
    <dialog.Dialog class="editor" aria-label="Your log" on.close={@is_open = false}>
      <uploads.DropZone class="drop" on.files={for file in value { open_file(file) }}>
        <Form/>
      </uploads.DropZone>
    </dialog.Dialog>
  }
}

view Form() {
  <form on.submit={submit()}>
    <h2>"Your log"</h2>
    <p class="muted">
      "Paste from a spreadsheet, or type with commas. Put the time first, and then each section "
      "from the firebox up. Leave a blank or a dash where nobody took a reading. "
      "To set a doubtful reading aside, put a question mark after it, as in “1700?”. "
      "It's still shown, but isn't counted. "
      "The log stays in this browser, in place of any earlier one."
    </p>
    // The field keeps Tab for itself, so Escape has to lead out of it without closing the dialog.
    <div on.keydown.escape.prevent={Window.focus("scale")}>
      <code_view.CodeField
        aria-label="Readings"
        autofocus
        placeholder={example}
        marks={@marks}
        value={edit @draft.text}
      />
      <small class="muted wide-only">"Press Escape to leave this field."</small>
    </div>
    <Complaints/>
    <div class="row">
      <select id="scale" aria-label="Temperature scale" value={edit @draft.scale}>
        for scale in Scale.all { <option value={scale.name}>{scale.symbol}</option> }
      </select>
      <uploads.FileButton
        accept=".csv,.tsv,.txt"
        multiple={false}
        on.files={for file in value { open_file(file) }}
      >
        "Open a file"
      </uploads.FileButton>
      if @draft.text.is_blank() {
        <button
          type="button"
          class="ghost"
          on.click={start_from(Pasted { text: Sample.autumn.log })}
        >
          "Fill in a sample"
        </button>
      }
      <button type="button" class="ghost end" on.click={@is_open = false}>"Close"</button>
      <button class="primary">"Light the kiln"</button>
    </div>
  </form>
}

view Complaints() {
  if keeping.is_warned {
    <p role="alert" class="danger">
      "Another tab has saved a log since you began this one. Press Light the kiln again to replace it."
    </p>
  }
  if not @file_notice.is_empty() { <p role="alert" class="danger">{@file_notice}</p> }
  if not @problems.is_empty() {
    <div role="alert" class="problems">
      for i, problem in @problems.first_items(most_problems_listed) key i {
        <p><strong>"Line {problem.line}: "</strong>{problem.message}</p>
      }
      if @problems.size > most_problems_listed {
        <p>
          "…and {(@problems.size - most_problems_listed).with_noun("more line", "more lines")}."
        </p>
      }
    </div>
  }
}
