// When the work reaches the disk, however a run ends, and what she's told if it can't.
import json
import tasks
import server/scenarios { HostProcess, becomes_true, main_host, read_file }
import ../main { contents_of, kill, press, quit, screen, start, with_catalog }
import ../samples { field }
import ../survey { Survey }

fn has_left_screen(process: HostProcess) -> Bool {
  process.terminal_output().contains("\x1b[?1049l")
}

test "a plate is on the disk once the screen calls it ready, and the next run carries on"
    with scenarios {
  with_catalog(field, () => {
    first = start()
    press(first, "\ry", "Plate 1 is ready")
    kill(first)
    expect read_file("out/plate-01.csv") is some(list) and list.contains("\nbest,target,")

    second = start()
    press(second, "", "1 target worth 4")
    press(second, "by", "2 targets worth 11")
    expect read_file("out/plate-01.csv") is none
  })
}

test "a later plate, or a reopening, is on the disk as soon as the screen shows it" with scenarios {
  with_catalog(field, () => {
    process = start()
    press(process, "\ry", "Plate 1 is ready")
    (keys, shown, lists) = each(("\ry", "Plate 2 is ready", 2), ("by", "2 targets worth 11", 0))
    press(process, keys, shown)
    kill(process)
    expect [1, 2].count(number => read_file("out/plate-0{number}.csv") is not none) == lists
    expect screen(start()).starts_with("Plate {lists + 1} ")
  })
}

test "the place and the pins are kept, however it's stopped" with scenarios {
  with_catalog(field, () => {
    first = start()
    press(first, "[ ", "pinned")
    match each(0..3) {
      0 => quit(first)
      1 => {
        first.type_text("\x03")
        expect first.wait_for_exit(2s) == 130
      }
      else => {
        first.signal(:term)
        expect first.wait_for_exit(6s) is not none
      }
    }

    shown = screen(start())
    expect shown.contains("PA 5.0°") and shown.contains("pinned")
  })
}

test "a move and a pin survive a kill that comes half a second later" with scenarios {
  with_catalog(field, () => {
    first = start()
    _ = tasks.sleep(each(0s, 700ms, 3s))
    first.type_text("[ ")
    _ = tasks.sleep(510ms)
    kill(first)

    shown = screen(start())
    expect shown.contains("PA 5.0°") and shown.contains("pinned")
  })
}

test "an angle limit survives a kill that comes half a second later, and so does its removal"
    with scenarios {
  with_catalog(field, () => {
    for (keys, is_limited) in [("a40 15\r", true), ("a\r", false)] {
      process = start()
      process.type_text(keys)
      _ = tasks.sleep(510ms)
      kill(process)
      expect contents_of("survey.json").contains("leeway") == is_limited
    }
  })
}

// A suspended program's timers stop. A simulated one goes straight on, so it's killed before
// they're due.
test "a move and a pin are on the disk when Ctrl-Z suspends the program" with scenarios {
  with_catalog(field, () => {
    first = start()
    _ = tasks.sleep(1s)
    first.type_text("[ \x1a")
    _ = tasks.sleep(50ms)
    expect has_left_screen(first)
    kill(first)

    shown = screen(start())
    expect shown.contains("PA 5.0°") and shown.contains("pinned")
  })
}

test "no press of a burst is lost, whatever comes straight after it" with scenarios {
  with_catalog(field, () => {
    first = start()
    _ = tasks.sleep(1s)
    ending = each("", "q", "\x03", "\x1a")
    first.type_text("[[\x1b[A[{ending}")
    _ = tasks.sleep(if ending == "" { 510ms } else { 50ms })
    expect has_left_screen(first) == (ending != "")
    kill(first)
    expect screen(start()).contains("+00:00:20.0  PA 15.0°")
  })
}

test "whichever key follows a pin, it's saved in half a second, or as the screen is left"
    with scenarios {
  set_time_limit(120s)
  with_catalog(field, () => {
    process = start()
    _ = tasks.sleep(1s)
    key = each(0..128)
    process.type_bytes([' ', u8(key)])
    _ = tasks.sleep(50ms)
    if not has_left_screen(process) { _ = tasks.sleep(460ms) }

    // Space and p take the pin off again.
    saved = json.decode_saved<Survey>(contents_of("survey.json"))
    expect saved.is_pinned("north") == (key is not ' ' | 'p')
  })
}

test "a plate that's reopened and marked ready in one burst of keys gets a new list"
    with scenarios {
  with_catalog(field, () => {
    process = start()
    press(process, "\ry", "Plate 1 is ready")
    press(process, "by[\ry", "PA 5.0°")
    kill(process)
    expect read_file("out/plate-01.csv") is some(list) and list.ends_with(",5.0\n")
    expect read_file("out/plate-02.csv") is none
  })
}

test "a full disk is announced, and the work is saved once there's room" with scenarios {
  with_catalog(field, () => {
    process = start()
    main_host().edit_disk(disk => disk.free_bytes = 0)
    press(process, "\ry", "NOT SAVED")
    main_host().edit_disk(disk => disk.free_bytes = 1_000_000)
    expect becomes_true(2s, () => not screen(process).contains("NOT SAVED"))
    expect read_file("out/plate-01.csv") is not none
  })
}

test "the reason why it can't save shows, however long the folder's path is" with scenarios {
  with_catalog(field, () => {
    process =
      start("field.csv proposals/2027A/abell-2744/masks/{"night-1/".repeat(each(1, 20))}out")
    main_host().edit_disk(disk => disk.free_bytes = 0)
    press(process, "\ry", "NOT SAVED")
    expect screen(process).words().list().join(" ").ends_with(": the disk is full")
  })
}

test "work that can't be saved at the end is printed" with scenarios {
  with_catalog(field, () => {
    process = start()
    main_host().edit_disk(disk => disk.free_bytes = 0)
    process.type_text("\ryq")
    expect process.wait_for_exit(2s) == 1
    expect process.terminal_output().contains(`"name": "best"`)
  })
}
