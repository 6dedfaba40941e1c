// The questions that have to be answered first, and the help.
import extra/term_ui as ui
import extra/tui { Style }
import ./app { App }
import ./marks { Mark }
import ./search
import ./wording

// How long a search runs before the keys are read and the screen is drawn again.
const search_slice = 50ms

const keys = [
  ("arrows", "slide the plate"),
  ("[ ] or , .", "turn it counterclockwise or clockwise"),
  ("s", "change the step: coarse, medium or fine"),
  ("j k", "select in the list, as do PgUp, PgDn, Home and End"),
  ("c", "center the plate on the selection"),
  ("f", "find the plate's best place nearby, by the step"),
  ("g", "go to a place that you type"),
  ("a", "set or remove the angle limit"),
  ("Space or p", "pin or unpin the selection"),
  ("u", "unpin the pin that's named as not held"),
  ("+ -", "zoom the sky in or out"),
  ("Enter", "mark the plate ready, and start the next"),
  ("b", "go back, and reopen the last ready plate"),
  ("q", "quit"),
]

pub fn show(edit state: App) {
  match state.dialog else return {
    :help => help(edit state)
    :mark_ready => ask(
      edit state,
      "Mark plate {state.bench.survey.plates.size + 1} ready?",
      "It has {wording.contents(state.bench.design)}.",
    )
    :reopen => ask(
      edit state,
      "Reopen plate {state.bench.survey.plates.size}?",
      "Its cutting list is deleted, its targets go back in the pool, and its slits are picked afresh. Don't do this if the metal has been cut.",
    )
    :set_limit => prompt(
      edit state,
      "Set the angle limit",
      "Type an angle and a leeway. 40 15 allows 25° to 55°, and 205° to 235°. An empty line removes the limit.",
    )
    :go_to => prompt(
      edit state,
      "Go to a place",
      "Type a right ascension, a declination and, if you like, an angle, as in 150.1 2.2 or 10:00:24 +02:12:00 35.5",
    )
    :searching(running) => progress(edit state, running.tried)
    :offer(offer) => {
      here = wording.place("Here: ", state.bench.survey.pose, state.bench.design)
      there = wording.place("There:", offer.pose, offer.design)
      ask(edit state, "Move the plate?", "{here}\n\n{there}", width: 68)
    }
  }
}

// Enter doesn't answer, so holding it down can't mark one plate after another.
fn ask(edit state: App, question: Str, detail: Str, width: Size = 50) {
  ui.dialog("question", question, width: :fixed(width), gap: 1, () => {
    ui.text(detail)
    ui.label("y yes  n no")
    if ui.is_pressed(:char('y')) { state.confirm() }
    if ui.is_pressed(:char('n')) or ui.is_pressed(:escape) { state.dismiss() }
  })
}

fn prompt(edit state: App, title: Str, detail: Str) {
  ui.dialog("prompt", title, width: :fixed(68), gap: 1, () => {
    ui.text(detail)
    if ui.text_input("entry", edit state.entry) { state.confirm() }
    if state.mistake is some(mistake) {
      ui.text(mistake.message, style: Style { color: :red, bold: true })
    }

    ui.label("Enter accepts  Esc cancels")
    if ui.is_pressed(:escape) { state.dismiss() }
  })
}

fn progress(edit state: App, tried: Size) {
  ui.dialog("search", "Searching", gap: 1, () => {
    ui.label("{100 * tried / search.place_count}% done")
    ui.progress_bar(tried, search.place_count)
    ui.label("Esc stops  q quits")
    if ui.is_pressed(:escape) { state.dismiss() }
    if ui.is_pressed(:char('q')) { ui.quit() }
    if ui.every("search", 1ms) {
      pause_at = Clock.monotonic() + search_slice
      state.continue_search(() => Clock.monotonic() >= pause_at)
    }
  })
}

fn help(edit state: App) {
  ui.dialog("help", "Keys (Esc closes this)", width: :fixed(68), () => {
    for (key, action) in keys { ui.label("{key.pad_end(12)}{action}") }
    ui.separator()
    for pair in Mark.all.chunks(2) {
      ui.row(
        () => for mark in pair {
          ui.label(mark.symbol, style: mark.style(), width: :fixed(2))
          ui.label(mark.meaning, width: :fixed(30))
        }
      )
    }

    ui.separator()
    ui.text(
      "A stripe is dim where it isn't needed, and gray for a star.\nThe arrow beside the detector points at the selection's rows."
    )
    if ui.is_pressed(:escape) or ui.is_pressed(:char('?')) or ui.is_pressed(:char('q')) {
      state.dismiss()
    }
  })
}
