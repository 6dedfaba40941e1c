// What the screen shows, and what each key does.
import extra/term_ui as ui
import extra/tui { Color, Frame, Key, Style }
import ./app { App }
import ./detector_view
import ./dialogs
import ./list_view
import ./sky_view
import ./wording

const key_hints = "←↑↓→ slide  [ ] turn  j k select  Space pin  Enter ready  ? help  q quit"
const alarm = Style { color: :red, bold: true }

// The sky's picture, which only keys change. With many sources, drawing it takes longer than a held
// key takes to repeat, so it's kept from one frame to the next.
pub type KeptChart { picture: Frame? = none, is_behind: Bool = false }

pub fn KeptChart.new() -> KeptChart { KeptChart {} }

// This runs again after every key or timer, so it changes the app only inside a handler.
pub fn show(edit state: App, edit chart: KeptChart) {
  catch_up(edit state, edit chart)
  header(state)
  angle_limit(state)
  ui.row(() => {
    ui.panel("Sky: north up, east left", width: :weighted(2), () => {
      ui.canvas((edit frame) => chart.draw(edit frame, state))
    })

    ui.panel("Detector", width: :weighted(1), () => {
      ui.canvas((edit frame) => detector_view.draw(edit frame, state))
    })

    ui.panel("Targets", width: :fixed(26), () => {
      ui.canvas((edit frame) => list_view.draw(edit frame, state))
    })
  })

  if state.notice is some(notice) {
    ui.label(wording.notice(state.bench, notice), style: Style { bold: true })
  } else {
    ui.text(wording.describe(state.bench, state.selected()))
  }

  verdict(state)
  ui.label(key_hints, style: Style { dim: true })
  dialogs.show(edit state)
  ui.on_event(event => {
    :key(key, :plain) = event else return false
    handle_key(edit state, key)
    true
  })
}

pub fn warn_mismatched(lists: [Int]) {
  if wording.mismatch_alert(lists) is some(alert) {
    ui.text(alert, style: Style { color: :yellow })
  }
}

// It wraps, since the reason comes after a path of any length.
pub fn warn_unsaved(why: Str) { ui.text("NOT SAVED, and still trying: {why}", style: alarm) }

// The slow work is done once for all the keys that were waiting, since a timer falls due only after
// they've been handled. One with no delay would fall due after each.
fn catch_up(edit state: App, edit chart: KeptChart) {
  ui.intercept_keys(_ => {
    chart.is_behind = true
    false
  })

  if chart.is_behind and ui.after("catch up", 1ms) {
    state.finish_moving()
    chart = KeptChart.new()
  }
}

fn KeptChart.draw(edit self, edit frame: Frame, state: App) {
  if @picture is some(kept) and kept.columns == frame.columns and kept.rows == frame.rows {
    return frame.put_frame(0, 0, kept)
  }

  sky_view.draw(edit frame, state)
  @picture = frame
}

fn handle_key(edit state: App, key: Key) {
  state.dismiss()
  match key {
    :left => state.slide(-1.0, 0.0)
    :right => state.slide(1.0, 0.0)
    :up => state.slide(0.0, 1.0)
    :down => state.slide(0.0, -1.0)
    :char('[' | ',') => state.turn(1)
    :char(']' | '.') => state.turn(-1)
    :char('c') => state.center_on_selected()
    else => {
      state.finish_moving()
      handle_other_key(edit state, key)
    }
  }
}

fn handle_other_key(edit state: App, key: Key) {
  match key {
    :char('s') => state.next_step()
    :char('+' | '=') => state.zoom_by(1)
    :char('-') => state.zoom_by(-1)
    :char('f') => state.start_search()
    :char('g') => state.ask_for_place()
    :char('a') => state.ask_for_limit()
    :char('j') => state.select_by(1)
    :char('k') => state.select_by(-1)
    :page_down => state.select_by(10)
    :page_up => state.select_by(-10)
    :home => state.select_by(-state.list.size)
    :end => state.select_by(state.list.size)
    :char(' ' | 'p') => state.toggle_pin()
    :char('u') => state.unpin_broken()
    :enter => state.ask_to_mark_ready()
    :char('b') => state.ask_to_reopen()
    :char('?') => state.open_help()
    :char('q') => ui.quit()
    else => {}
  }
}

fn header(state: App) {
  work = state.bench.survey
  ui.row(gap: 2, () => {
    ui.label("Plate {work.plates.size + 1}", style: Style { bold: true })
    ui.label(work.pose.center.sexagesimal())
    ui.label("PA {work.pose.angle}°")
    ui.label(
      "step {state.step.arcseconds}\" {state.step.degrees.text().without_trailing_zeros()}°",
      style: Style { dim: true },
    )
    ui.spacer()
    ui.label("{state.bench.unobserved_count()} to observe")
  })
}

// It has a line of its own, since the header is full at 80 columns.
fn angle_limit(state: App) {
  work = state.bench.survey
  shown = wording.limit(work.limit else return)
  if work.is_outside_limit() {
    ui.label("{shown}. The plate is outside the angle limit.", style: alarm)
  } else {
    ui.label(shown)
  }
}

// A pin that isn't held takes this line for as long as that lasts. It wraps, since its reason comes
// last and mustn't be cut off.
fn verdict(state: App) {
  if wording.broken_pin_alert(state.bench) is some(alert) { return ui.text(alert, style: alarm) }
  design = state.bench.design
  (color, advice): (Color, Str) = match state.bench.why_unready() {
    none => (:green, "Enter marks it ready.")
    some(:outside_limit) => (:yellow, "Turn it to within the limit.")
    some(:too_few_stars) => (:yellow, "It needs more stars.")
    some(_) => (:yellow, "Move it over some targets.")
  }

  ui.label("{wording.contents(design)}. {advice}", style: Style { color })
}
