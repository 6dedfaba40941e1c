// Which targets count as observed, and which carry over to the next plate.
import csv
import server/scenarios { write_file }
import ../main { contents_of, expect_sentences, no_stars, press, start, visit, with_catalog }
import ../samples { lone_target, lone_target_at, trio }

// Returns the name and rows of each slit in a cutting list.
fn slits_in(list: Str) -> List<Text> {
  csv.rows(contents_of(list), ',')[1..].map(cells => "{cells[0]} {cells[6]}-{cells[7]}")
}

test "two names at one place are two targets, which take a plate each" with scenarios {
  with_catalog(lone_target + "a-again,150,0,4", no_stars, () => {
    process = start()
    expect_sentences(process, ["a-again loses its rows to a."])
    press(process, "\ry\ry", "Plate 2 is ready")
    expect slits_in("plate-01.csv") == ["a 997-1050"]
    expect slits_in("plate-02.csv") == ["a-again 997-1050"]
  })
}

test "a target that its slit missed carries over, and one that's still inside is observed"
    with scenarios {
  with_catalog(trio, () => {
    visit("\ry", ["Plate 1 is ready", "1 to observe"])
    (place, left, fate) = each(
      ("150.00025,0", "2 to observe", "a has rows"),
      ("150.0001,0", "1 to observe", "a is on plate 1."),
      ("150,0.00025", "1 to observe", "a is on plate 1."),
    )
    write_file("field.csv", trio.replace("a,150,0,", "a,{place},"))
    visit("jjjj", ["Plate 2 ", left, fate])
  })
}

test "a slit on a turned plate misses what's across it, and not what's along it" with scenarios {
  with_catalog(lone_target, no_stars, () => {
    visit("[".repeat(18) + "\ry", ["PA 90.0°", "Plate 1 is ready"])
    (place, left) = each(("150.00025,0", "0 to observe"), ("150,0.00025", "1 to observe"))
    write_file("field.csv", "name,ra,dec,priority\na,{place},5")
    visit("", [left])
  })
}

test "a target is observed after a correction of exactly 1 arcsecond, and not of 1.01"
    with scenarios {
  from = 100 * each(0..10)
  with_catalog(lone_target_at(from), no_stars, () => {
    visit("\ry")
    write_file("field.csv", lone_target_at(from + 100))
    visit("", ["a is on plate 1."])
    write_file("field.csv", lone_target_at(from + 101))
    visit("", ["Plate 2 ", "a has rows"])
  })
}

test "a target is observed on its slit's very edge, and not a hundredth beyond" with scenarios {
  from = 100 * each(0..10)
  with_catalog(lone_target_at(from), no_stars, () => {
    visit("g10:00:00 +02:12:00 90\r\ry")
    write_file("field.csv", lone_target_at(from + 50))
    visit("", ["a is on plate 1."])
    write_file("field.csv", lone_target_at(from + 51))
    visit("", ["Plate 2 ", "a has rows"])
  })
}
