// Which part of the sky the chart shows. North is up, and east is left.
import ./instrument { Instrument }
import ./projection { Direction, Plane, Pose }
import ./sky { Position }

// Each step shrinks the chart's span by a factor of 1.5. At 0, the plate fits at any angle.
type Zoom = Int where -20 <= it <= 12

pub type Camera { center: Position, zoom: Zoom = 0 }

// How far its subject may stray from the middle before the chart follows, as a share of its span.
const slack = 0.15

pub fn Camera.new(center: Position) -> Camera { Camera { center } }

pub fn Camera.plane(self) -> Plane { Plane.at(Pose { center: @center }) }

// The arcseconds across the chart's shorter side.
pub fn Camera.span(self, device: Instrument) -> F64 {
  1.3 * device.plate_diagonal() / (1.5).powi(@zoom)
}

// Zooms in, or out if `steps` is negative, as far as it goes.
pub fn Camera.zoom_by(edit self, steps: Int) {
  if Zoom.of(@zoom + steps) is some(zoom) { @zoom = zoom }
}

pub fn Camera.is_close(self) -> Bool { @zoom > 0 }
pub fn Camera.center_on(edit self, subject: Position) { @center = subject }

// The stars stay still while the plate slides a little, and scroll when it goes further.
pub fn Camera.follow(edit self, subject: Position, device: Instrument) {
  reach = slack * @span(device)
  chart = @plane()
  if chart.project(Direction.toward(subject)) is some((x, y)) and x.hypot(y) <= 3.0 * reach {
    (past_x, past_y) = (x - x.clamp(-reach, reach), y - y.clamp(-reach, reach))
    @center = chart.unproject(past_x, past_y).position()
  } else {
    @center = subject
  }
}
