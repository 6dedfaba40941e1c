// What the screen shows, and what each key does.
import extra/term_ui as ui
import extra/tui { Color, Key, Style }
import ./app { App }
import ./detector_view
import ./dialogs
import ./list_view
import ./pacing { PacedApp }
import ./wording

const key_hints = "←↑↓→ slide  [ ] turn  j k select  Space pin  Enter ready  ? help  q quit"
const alarm = Style { color: :red, bold: true }

// This runs again after every key or timer, so it changes the app only inside a handler.
pub fn show(edit app: PacedApp) {
  app.catch_up_after_keys()
  header(app.shown)
  angle_limit(app.shown)
  ui.row(() => {
    ui.panel("Sky: north up, east left", width: :weighted(2), () => {
      ui.canvas((edit frame) => app.draw_sky(edit frame))
    })

    ui.panel("Detector", width: :weighted(1), () => {
      ui.canvas((edit frame) => detector_view.draw(edit frame, app.shown))
    })

    ui.panel("Targets", width: :fixed(26), () => {
      ui.canvas((edit frame) => list_view.draw(edit frame, app.shown))
    })
  })

  notice_or_selection(app.shown)
  verdict(app.shown)
  ui.label(key_hints, style: Style { dim: true })

  // An open dialog takes all the keys, so no move is waiting behind one.
  if app.shown.dialog is not none { dialogs.show(edit app.caught_up()) }
  ui.on_event(event => {
    :key(key, :plain) = event else return false
    handle_key(edit app, key)
    true
  })
}

pub fn warn_mismatched(lists: [Int]) {
  if wording.mismatch_alert(lists) is some(alert) {
    ui.text(alert, style: Style { color: :yellow })
  }
}

// It wraps, since the reason comes after a path of any length.
pub fn warn_unsaved(why: Str) { ui.text("NOT SAVED, and still trying: {why}", style: alarm) }

fn handle_key(edit app: PacedApp, key: Key) {
  app.clear_notice()
  match key {
    :left => app.queue(:slide(-1.0, 0.0))
    :right => app.queue(:slide(1.0, 0.0))
    :up => app.queue(:slide(0.0, 1.0))
    :down => app.queue(:slide(0.0, -1.0))
    :char('[' | ',') => app.queue(:turn(1))
    :char(']' | '.') => app.queue(:turn(-1))
    :char('c') => app.queue(:center_on_selected)
    :char('s') => app.caught_up().next_step()
    :char('+' | '=') => app.caught_up().zoom_by(1)
    :char('-') => app.caught_up().zoom_by(-1)
    :char('f') => app.caught_up().start_search()
    :char('g') => app.caught_up().ask_for_place()
    :char('a') => app.caught_up().ask_for_limit()
    :char('j') => app.caught_up().select_by(1)
    :char('k') => app.caught_up().select_by(-1)
    :page_down => app.caught_up().select_by(10)
    :page_up => app.caught_up().select_by(-10)
    :home => app.caught_up().select_first()
    :end => app.caught_up().select_last()
    :char(' ' | 'p') => app.caught_up().toggle_pin()
    :char('u') => app.caught_up().unpin_broken()
    :enter => app.caught_up().ask_to_mark_ready()
    :char('b') => app.caught_up().ask_to_reopen()
    :char('?') => app.caught_up().open_help()
    :char('q') => ui.quit()
    else => {}
  }
}

fn header(state: App) {
  work = state.bench.survey
  ui.row(gap: 2, () => {
    ui.label("Plate {work.plates.size + 1}", style: Style { bold: true })
    ui.label(work.pose.center.sexagesimal())
    ui.label("PA {work.pose.angle}°")
    ui.label(
      "step {state.step.arcseconds}\" {state.step.degrees.text().without_trailing_zeros()}°",
      style: Style { dim: true },
    )
    ui.spacer()
    ui.label("{state.bench.unobserved_count()} to observe")
  })
}

// It has a line of its own, since the header is full at 80 columns.
fn angle_limit(state: App) {
  work = state.bench.survey
  shown = wording.limit(work.limit else return)
  if work.is_outside_limit() {
    ui.label("{shown}. The plate is outside the angle limit.", style: alarm)
  } else {
    ui.label(shown)
  }
}

fn notice_or_selection(state: App) {
  if state.notice is some(notice) {
    ui.label(wording.notice(state.bench, notice), style: Style { bold: true })
  } else {
    ui.text(wording.describe(state.bench, state.selected()))
  }
}

// A pin that isn't held takes this line for as long as that lasts. It wraps, since its reason comes
// last and mustn't be cut off.
fn verdict(state: App) {
  if wording.broken_pin_alert(state.bench) is some(alert) { return ui.text(alert, style: alarm) }
  design = state.bench.design
  (color, advice): (Color, Str) = match state.bench.why_unready() {
    none => (:green, "Enter marks it ready.")
    some(:outside_limit) => (:yellow, "Turn it to within the limit.")
    some(:too_few_stars) => (:yellow, "It needs more stars.")
    some(_) => (:yellow, "Move it over some targets.")
  }

  ui.label("{wording.contents(design)}. {advice}", style: Style { color })
}
