// These tests run the real main on a simulated machine.
import server/scenarios { CommandResult, run_command, read_file_bytes, start_command, write_file }

// Runs a test's commands on a machine that has a blank page of two layers, with 3 by 2 tiles each.
fn with_page(scene: fn()) {
  scenarios.run(main, autostart: false, () => {
    expect run_command("page new 600 300 --layers 2") == CommandResult {}
    scene()
  })
}

// Runs a command on the page, expects it to succeed, and returns what it printed.
fn output_of(arguments: Str) -> Text {
  result = run_command("page {arguments}")
  expect result.exit_code == 0 and result.stderr == ""
  result.stdout
}

fn refusal(message: Str) -> CommandResult {
  CommandResult { exit_code: 1, stderr: "canvas: {message}\n" }
}

test "drawing, erasing and undoing across a corner of four tiles" with scenarios {
  with_page(() => {
    expect output_of("draw rect 254 255 4 2") == "8 pixels changed\n"
    expect output_of("draw rect 255 256 1 9 --erase") == "1 pixel changed\n"
    expect output_of("export 253 254 6 4") == "......\n.####.\n.#.##.\n......\n"
    expect output_of("undo") == "undone, 1 step left\n"
    expect output_of("export 253 254 6 4") == "......\n.####.\n.####.\n......\n"
    expect output_of("undo") == "undone, 0 steps left\n"
    expect output_of("export 253 255 6 2") == "......\n......\n"
    expect run_command("page undo") == refusal("there is nothing to undo")
  })
}

test "a line is the same from either end" with scenarios {
  with_page(() => {
    expect output_of("draw line 253 254 259 257") == "7 pixels changed\n"
    expect output_of("draw line 259 257 253 254") == "0 pixels changed\n"
    expect output_of("draw line 254 257 254 257") == "1 pixel changed\n"
    expect output_of("export 253 254 7 4") == "#......\n.##....\n...##..\n.#...##\n"
    expect run_command("page draw line 0 0 600 0").exit_code == 1
  })
}

test "a grid paints its # and leaves the rest alone" with scenarios {
  with_page(() => {
    write_file("grid", "#.##\r\n\n.#")
    _ = output_of("draw rect 255 254 1 3")
    expect output_of("draw grid 254 254 grid") == "3 pixels changed\n"
    expect output_of("export 254 254 5 3") == "####.\n.#...\n.#...\n"
    expect output_of("draw grid 254 254 grid --erase") == "4 pixels changed\n"
    expect output_of("export 254 254 5 3") == ".#...\n.#...\n.....\n"
  })
}

test "a screen tone as wide as the page reads back, and is saved raw" with scenarios {
  with_page(() => {
    tone = "{"#.".repeat(300)}\r\n{".#".repeat(300)}\r\n".repeat(20)
    write_file("tone", tone)
    expect output_of("draw grid 0 0 tone") == "12000 pixels changed\n"
    expect output_of("export 0 0 600 40") == tone.replace("\r", "")
    expect output_of("info").contains("9 blank, 0 solid, 1 run-length, 2 raw")
  })
}

test "a grid that goes wrong partway leaves nothing behind" with scenarios {
  with_page(() => {
    _ = output_of("draw rect 0 0 9 9")
    before = read_file_bytes("page/canvas.tiles")
    (last_line, message) = each(
      ("#x", "line 41 of the grid isn't all # and ."),
      (".".repeat(600), "that goes outside the page, which is 600 x 300"),
      (".".repeat(9000), "that goes outside the page, which is 600 x 300"),
    )

    write_file("grid", "{"#.".repeat(299)}\n".repeat(40) + last_line)
    expect run_command("page --memory 0 draw grid 1 0 grid") == refusal(message)
    expect read_file_bytes("page/canvas.tiles") == before
  })
}

test "a fill crosses tile borders, and stops at a thin diagonal line" with scenarios {
  with_page(() => {
    for ends in ["256 253 259 256", "259 256 256 259", "256 259 253 256", "253 256 256 253"] {
      _ = output_of("draw line {ends}")
    }

    expect output_of("fill 256 253") == "0 pixels changed\n"
    expect output_of("fill 599 299") == "{600 * 300 - 25} pixels changed\n"
    expect output_of("export 252 255 9 3") == "###...###\n##.....##\n###...###\n"
    expect output_of("fill 256 256") == "13 pixels changed\n"
    expect output_of("info").contains("6 blank, 6 solid, 0 run-length, 0 raw")
    expect output_of("fill 0 0 --erase") == "180000 pixels changed\n"
    expect output_of("info").contains("12 blank")
    expect run_command("page fill 0 300").exit_code == 1
  })
}

test "layers are separate, and info counts the tiles of them all" with scenarios {
  with_page(() => {
    _ = output_of("draw rect 0 0 256 257 --layer 2")
    expect output_of("export 0 0 2 1") == "..\n"
    expect output_of("export 0 0 2 1 --layer 2") == "##\n"
    expect output_of("export 255 0 2 1 --layer 2 --format pbm").starts_with("P4\n2 1\n")
    expect output_of("info") == """
      size: 600 x 300
      layers: 2
      steps: 1
      tiles: 10 blank, 1 solid, 1 run-length, 0 raw
      tile bytes: 3

      """
  })
}

test "a command that doesn't suit the page is refused" with scenarios {
  with_page(() => {
    outside = refusal("that goes outside the page, which is 600 x 300")
    expect run_command("page draw rect 599 0 2 1") == outside
    expect run_command("page export 0 299 1 2") == outside
    expect run_command("page draw rect 0 0 1 1 --layer 3") == refusal("the page's last layer is 2")
    expect run_command("page new 5 5") == refusal("there is already a page in page")
    expect run_command("other info") == refusal("there is no page in other")
    expect run_command("page draw rect -1 0 1 1").exit_code == 2
    expect run_command("other new 0 5").exit_code == 2
    expect output_of("info").contains("steps: 0")
  })
}

test "a reader that goes away ends an export with 141" with scenarios {
  with_page(() => {
    process = start_command("page export 0 0 600 300")
    process.close_output()
    expect process.wait_for_exit(1m) == 141
  })
}
