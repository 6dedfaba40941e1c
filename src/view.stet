// What the screen shows, and what each key does.
import extra/term_ui as ui
import extra/tui { Color, Key, Style }
import ./app { App }
import ./detector_view
import ./dialogs
import ./list_view
import ./sky_view
import ./wording

const key_hints = "←↑↓→ slide  [ ] turn  j k select  Space pin  Enter ready  ? help  q quit"
const alarm = Style { color: :red, bold: true }

// This runs again after every key or timer, so it changes the state only inside a handler.
pub fn show(edit state: App) {
  header(state)
  angle_limit(state)
  ui.row(() => {
    ui.panel("Sky: north up, east left", width: :weighted(2), () => {
      ui.canvas((edit frame) => sky_view.draw(edit frame, state))
    })

    ui.panel("Detector", width: :weighted(1), () => {
      ui.canvas((edit frame) => detector_view.draw(edit frame, state))
    })

    ui.panel("Targets", width: :fixed(26), () => {
      ui.canvas((edit frame) => list_view.draw(edit frame, state))
    })
  })

  if state.notice is some(notice) {
    ui.label(wording.notice(state.bench, notice), style: Style { bold: true })
  } else {
    ui.text(wording.describe(state.bench, state.selected()))
  }

  verdict(state)
  ui.label(key_hints, style: Style { dim: true })
  dialogs.show(edit state)
  ui.on_event(event => {
    :key(key, :plain) = event else return false
    handle_key(edit state, key)
    true
  })
}

pub fn warn_mismatched(lists: [Int]) {
  if wording.mismatch_alert(lists) is some(alert) {
    ui.text(alert, style: Style { color: :yellow })
  }
}

// It wraps, since the reason comes after a path of any length.
pub fn warn_unsaved(why: Str) { ui.text("NOT SAVED, and still trying: {why}", style: alarm) }

fn handle_key(edit state: App, key: Key) {
  state.dismiss()
  match key {
    :left => state.slide(-1.0, 0.0)
    :right => state.slide(1.0, 0.0)
    :up => state.slide(0.0, 1.0)
    :down => state.slide(0.0, -1.0)
    :char('[' | ',') => state.turn(1)
    :char(']' | '.') => state.turn(-1)
    :char('s') => state.next_step()
    :char('+' | '=') => state.zoom_by(1)
    :char('-') => state.zoom_by(-1)
    :char('c') => state.center_on_selected()
    :char('f') => state.start_search()
    :char('g') => state.ask_for_place()
    :char('a') => state.ask_for_limit()
    :char('j') => state.select_by(1)
    :char('k') => state.select_by(-1)
    :page_down => state.select_by(10)
    :page_up => state.select_by(-10)
    :home => state.select_by(-state.list.size)
    :end => state.select_by(state.list.size)
    :char(' ' | 'p') => state.toggle_pin()
    :char('u') => state.unpin_broken()
    :enter => state.ask_to_mark_ready()
    :char('b') => state.ask_to_reopen()
    :char('?') => state.open_help()
    :char('q') => ui.quit()
    else => {}
  }
}

fn header(state: App) {
  work = state.bench.survey
  ui.row(gap: 2, () => {
    ui.label("Plate {work.plates.size + 1}", style: Style { bold: true })
    ui.label(work.pose.center.sexagesimal())
    ui.label("PA {work.pose.angle}°")
    ui.label(
      "step {state.step.arcseconds}\" {state.step.degrees.text().without_trailing_zeros()}°",
      style: Style { dim: true },
    )
    ui.spacer()
    ui.label("{state.bench.unobserved_count()} to observe")
  })
}

// It has a line of its own, since the header is full at 80 columns.
fn angle_limit(state: App) {
  work = state.bench.survey
  shown = wording.limit(work.limit else return)
  if work.is_outside_limit() {
    ui.label("{shown}. The plate is outside the angle limit.", style: alarm)
  } else {
    ui.label(shown)
  }
}

// A pin that isn't held takes this line for as long as that lasts. It wraps, since its reason comes
// last and mustn't be cut off.
fn verdict(state: App) {
  if wording.broken_pin_alert(state.bench) is some(alert) { return ui.text(alert, style: alarm) }
  design = state.bench.design
  (color, advice): (Color, Str) = match state.bench.why_unready() {
    none => (:green, "Enter marks it ready.")
    some(:outside_limit) => (:yellow, "Turn it to within the limit.")
    some(:too_few_stars) => (:yellow, "It needs more stars.")
    some(_) => (:yellow, "Move it over some targets.")
  }

  ui.label("{wording.contents(design)}. {advice}", style: Style { color })
}
