// When the plate, the sky's picture and the saved record catch up with the keys.
//
// With many sources, picking the slits or drawing the sky takes longer than a held key takes to
// repeat. So slow work is done once for a whole burst of keys, which is all those that are waiting.
// - The plate moves after the burst, or sooner if the app is wanted for anything but another move.
// - The picture is drawn again after the burst, whichever keys were in it.
// - The record is saved at once when a plate is marked ready or reopened, after the burst for a
//   pin, and within half a second for anything else. It's also saved at Ctrl-Z, and at the end.
import extra/term_ui as ui
import extra/tui { Frame }
import ./app { App, Move }
import ./archive { Archive }
import ./projection { Pose }
import ./sky_view

// A timer falls due only once the waiting keys have been handled. One with no delay would fall due
// after each of them.
const after_the_burst = 1ms
const save_interval = 500ms

// The app, with the work that has been put off.
pub type PacedApp {
  pub readonly shown: App,    // for drawing, since its plate may have a move still to make
  destination: Pose? = none,  // where that move leads
  picture: Frame? = none,     // the sky, as it was last drawn
  is_in_burst: Bool = false,
}

pub fn PacedApp.new(take app: App) -> PacedApp { PacedApp { shown: app } }

// Returns the app with its plate where she has sent it. This is the only way for another module to
// get an App that it can change, so no action can overtake a move.
pub fn PacedApp.caught_up(edit self) -> edit App {
  @finish_moving()
  @shown
}

// Only notes where the plate is to go. The camera follows every step, since where it ends up
// depends on the way there.
pub fn PacedApp.queue(edit self, move: Move) {
  pose = @shown.pose_after(move, @aim())
  @destination = pose
  @shown.follow(pose)
}

// A notice has nothing to do with the plate's place, so this doesn't hurry a move.
pub fn PacedApp.clear_notice(edit self) { @shown.dismiss() }

// A view calls this on every pass, before anything that might take a key.
pub fn PacedApp.catch_up_after_keys(edit self) {
  ui.intercept_keys(_ => {
    @is_in_burst = true
    false
  })

  if @is_in_burst and ui.after("catch up", after_the_burst) {
    @finish_moving()
    (@picture, @is_in_burst) = (none, false)
  }
}

// Only keys and the frame's size change the picture, so it's kept from one frame to the next.
pub fn PacedApp.draw_sky(edit self, edit frame: Frame) {
  if @picture is some(kept) and kept.columns == frame.columns and kept.rows == frame.rows {
    return frame.put_frame(0, 0, kept)
  }

  sky_view.draw(edit frame, @shown)
  @picture = frame
}

fn PacedApp.aim(self) -> Pose { @destination else @shown.bench.survey.pose }

fn PacedApp.finish_moving(edit self) {
  claim @destination is none and @shown.bench.survey.pose == (old self).aim()

  @shown.move_to(@destination.take() else return)
}

// After a save fails, she can carry on, and it's tried again.
pub type Autosave { pub readonly archive: Archive, pub readonly failure: Text? = none }

pub fn Autosave.new(take archive: Archive) -> Autosave { Autosave { archive } }

// A view calls this on every pass.
pub fn Autosave.save_when_due(edit self, edit app: PacedApp) {
  work = app.shown.bench.survey
  has_plate_changed = ui.has_changed("plates", "{work.plates.size}")
  if app.destination is none and @archive.holds(work) { return }
  interval = if @archive.has_other_pins(work) { after_the_burst } else { save_interval }
  if ui.every("save", interval) or has_plate_changed { @try_to_save(edit app) }

  // Ctrl-Z goes on to suspend the program, and the timer with it.
  ui.intercept_keys(event => {
    if event is :key(:char('z'), :ctrl) { @try_to_save(edit app) }
    false
  })
}

// There's no later try, so this one's failure goes to the caller.
pub fn Autosave.save_at_end(edit self, edit app: PacedApp) {
  work = app.caught_up().bench.survey
  if not @archive.holds(work) { @archive.save(work) }
}

fn Autosave.try_to_save(edit self, edit app: PacedApp) {
  @failure = none
  @archive.save(app.caught_up().bench.survey) catch e { @failure = "{e.unquoted()}" }
}
