// Rectangles, lines and grids.
import server/scenarios { CommandResult, run_command, write_file }
import ../main { output_of, page_files, refusal, with_machine, with_page }

test "drawing, erasing and undoing across a corner of four tiles" with scenarios {
  with_page(() => {
    expect output_of("draw rect 254 255 4 2") == "8 pixels changed\n"
    expect output_of("draw rect 255 256 1 9 --erase") == "1 pixel changed\n"
    expect output_of("export 253 254 6 4") == "......\n.####.\n.#.##.\n......\n"
    expect output_of("undo") == "undone, 1 step left\n"
    expect output_of("export 253 254 6 4") == "......\n.####.\n.####.\n......\n"
    expect output_of("undo") == "undone, 0 steps left\n"
    expect output_of("export 253 255 6 2") == "......\n......\n"
    expect run_command("page undo") == refusal("there is nothing to undo")
  })
}

test "a line is the same from either end" with scenarios {
  with_page(() => {
    expect output_of("draw line 253 254 259 257") == "7 pixels changed\n"
    expect output_of("draw line 259 257 253 254") == "0 pixels changed\n"
    expect output_of("draw line 254 257 254 257") == "1 pixel changed\n"
    expect output_of("export 253 254 7 4") == "#......\n.##....\n...##..\n.#...##\n"
    expect run_command("page draw line 0 0 600 0").exit_code == 1
  })
}

test "a grid paints its # and leaves the rest alone" with scenarios {
  with_page(() => {
    write_file("grid", "#.##\r\n\n.#")
    _ = output_of("draw rect 255 254 1 3")
    expect output_of("draw grid 254 254 grid") == "3 pixels changed\n"
    expect output_of("export 254 254 5 3") == "####.\n.#...\n.#...\n"
    expect output_of("draw grid 254 254 grid --erase") == "4 pixels changed\n"
    expect output_of("export 254 254 5 3") == ".#...\n.#...\n.....\n"
  })
}

test "a screen tone as wide as the page reads back, and is saved raw" with scenarios {
  with_page(() => {
    tone = "{"#.".repeat(300)}\r\n{".#".repeat(300)}\r\n".repeat(20)
    write_file("tone", tone)
    expect output_of("draw grid 0 0 tone") == "12000 pixels changed\n"
    expect output_of("export 0 0 600 40") == tone.replace("\r", "")
    expect output_of("info").contains("9 blank, 0 solid, 1 run-length, 2 raw")
  })
}

test "a grid as wide as the page may have a byte-order mark and CR LF" with scenarios {
  with_page(() => {
    write_file("grid", "\u{feff}{"#".repeat(600)}\r\n")
    expect run_command("page draw grid 0 0 grid")
      == CommandResult { stdout: "600 pixels changed\n" }
  })
}

test "a folder that is given as a grid is called a folder" with scenarios {
  with_page(() => {
    write_file("art/tone.txt", "#.#\n")
    expect run_command("page draw grid 0 0 art")
      == CommandResult { exit_code: 3, stderr: "canvas: \"art\": it's a folder\n" }
  })
}

test "a grid that goes wrong partway leaves nothing behind" with scenarios {
  with_page(() => {
    _ = output_of("draw rect 0 0 9 9")
    before = page_files()
    (last_line, message) = each(
      ("#x", "line 41 of the grid isn't all # and ."),
      (".".repeat(600), "that goes outside the page, which is 600 x 300"),
      (".".repeat(9000), "that goes outside the page, which is 600 x 300"),
    )

    write_file("grid", "{"#.".repeat(299)}\n".repeat(40) + last_line)
    expect run_command("page --memory 0 draw grid 1 0 grid") == refusal(message)
    expect page_files() == before
  })
}

test "a line and a grid over a corner of four tiles are exported and counted" with scenarios {
  with_machine(() => {
    write_file("marks.txt", "\u{feff}#.#\r\n#\r\n##")
    expect output_of("new 300 300") == ""
    expect output_of("draw line 258 256 254 254") == "5 pixels changed\n"
    expect output_of("draw grid 254 255 marks.txt") == "4 pixels changed\n"
    expect run_command("page draw rect 299 0 2 1")
      == refusal("that goes outside the page, which is 300 x 300")
    expect output_of("fill 254 254") == "0 pixels changed\n"
    expect run_command("page new 5 5") == refusal("there is already a page in page")
    expect output_of("export 253 254 7 4 --format pbm") == "P4\n7 4\n@pL`"
    expect output_of("info") == """
      size: 300 x 300
      layers: 1
      steps: 2
      tiles: 0 blank, 0 solid, 4 run-length, 0 raw
      tile bytes: 18

      """
  })
}
