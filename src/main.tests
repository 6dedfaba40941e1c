// These tests run the real main on a simulated machine.
import extra/tui
import server/scenarios { CommandResult, HostProcess, becomes_true, run_command, start_command }

const field = """
  name,ra,dec,priority,kind
  gal-1,150,0,5,
  """

fn with_files(scene: fn()) {
  files: List<(Str, [u8])> = [
    ("field.csv", field.bytes),
    ("bad.csv", "name,ra,dec,priority\na,1,2,x".bytes),
  ]
  scenarios.run(main, autostart: false, files: files, scene)
}

fn screen(process: HostProcess) -> Text {
  var pane = tui.Pane.new(80, 24, 0)
  _ = pane.push(process.terminal_output().bytes)
  pane.frame(0).text()
}

// Types the keys, and waits for the screen to show the text.
fn press(process: HostProcess, keys: Str, expected: Str) {
  process.type_text(keys)
  expect becomes_true(2s, () => screen(process).contains(expected))
}

fn start(arguments: Str = "field.csv") -> HostProcess {
  process = start_command(arguments, has_terminal: true)
  press(process, "", "Targets")
  process
}

test "q quits with 0, and Ctrl-C with 130" with scenarios {
  with_files(() => {
    (key, code) = each(("q", 0), ("\x03", 130))
    process = start()
    process.type_text(key)
    expect process.wait_for_exit(2s) == code
  })
}

test "it says why it can't start" with scenarios {
  with_files(() => {
    expect run_command("bad.csv") == CommandResult {
      exit_code: 1,
      stderr: "slitmask: bad.csv: line 2: priority must be a whole number from 0 to a billion\n",
    }

    expect run_command("none.csv").stderr == "slitmask: none.csv: no such file or folder\n"
    expect run_command("field.csv").stderr.contains("can't use the terminal")
  })
}
