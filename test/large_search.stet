// Searches 100,000 sources over a square degree with the built program, PROGRAM. A simulated clock
// stands still while the program computes, so only this shows that a search is quick enough, and
// that it draws and reads keys as it goes.
import exec
import io
import net
import random
import settings
import tasks
import extra/tui

// Types the keys, and plays the output on `pane`, a terminal emulator, until that shows what it
// should.
fn press(
  terminal: net.Conn,
  edit pane: tui.Pane,
  keys: Str,
  limit: Duration,
  is_shown: fn(Str) -> Bool,
) {
  deadline = Clock.monotonic() + limit
  terminal.add(keys.bytes)
  while not is_shown(pane.frame(0).text()) {
    output = tasks.limit_waits(deadline - Clock.monotonic(), () => terminal.next()) catch _ { none }
    _ = pane.push(output else panic("{limit} after \"{keys}\", it shows {pane.frame(0).text()}"))
  }
}

fn catalog_text() -> Text {
  var text = "name,ra,dec,priority,kind\n", rng = random.new(1)
  for index in 0..100_000 {
    (ra, dec) = (149.5 + rng.float(), 1.5 + rng.float())
    kind = if index % 100 == 0 { "star" } else { "target" }
    text.add("s{index},{ra.to_fixed(7)},{dec.to_fixed(7)},{rng.below(100)},{kind}\n")
  }

  text
}

fn is_under_way(screen: Str) -> Bool {
  screen.contains("% done") and not screen.contains(" 0% done")
}

fn main() {
  program = settings.program("PROGRAM") else panic("PROGRAM isn't set")
  options = exec.Start {
    input: :terminal,
    output: :terminal,
    rows: 24,
    columns: 80,
    input_permit: exec.any_input(),
  }

  io.save("field.csv", catalog_text())
  :started(child) = exec.start("{program} field.csv out", options) else panic("it didn't start")
  terminal = Exec.stream(child, :input) else panic("it has no terminal")
  var pane = tui.Pane.new(80, 24, 0)
  press(terminal, edit pane, "", 10s, screen => screen.contains("q quit"))

  earlier = pane.frame(0).text()
  press(terminal, edit pane, "f", 2s, is_under_way)
  press(terminal, edit pane, "[y \x1b", 2s, screen => screen == earlier)

  started = Clock.monotonic()
  press(terminal, edit pane, "f", 30s, screen => screen.contains("Move the plate?"))
  Console.print("the search took {Clock.monotonic() - started}")

  press(terminal, edit pane, "yf", 2s, is_under_way)
  terminal.add("q".bytes)

  // Read to the end, since it can't end while the terminal's buffer is full.
  asked = Clock.monotonic()
  while tasks.limit_waits(10s, () => terminal.next()) is not none {}
  if not exec.wait_for_end(child) is :exited(0) { panic("it didn't end cleanly") }
  if Clock.monotonic() - asked > 2s { panic("q waited for the search") }
}
