// Fills, inside lines and with tones.
import server/scenarios { run_command, write_file }
import ../main { output_of, page_files, refusal, with_machine, with_page }

test "a fill crosses tile borders, and stops at a thin diagonal line" with scenarios {
  with_page(() => {
    for ends in ["256 253 259 256", "259 256 256 259", "256 259 253 256", "253 256 256 253"] {
      _ = output_of("draw line {ends}")
    }

    expect output_of("fill 256 253") == "0 pixels changed\n"
    expect output_of("fill 599 299") == "{600 * 300 - 25} pixels changed\n"
    expect output_of("export 252 255 9 3") == "###...###\n##.....##\n###...###\n"
    expect output_of("fill 256 256") == "13 pixels changed\n"
    expect output_of("info").contains("6 blank, 6 solid, 0 run-length, 0 raw")
    expect output_of("fill 0 0 --erase") == "180000 pixels changed\n"
    expect output_of("info").contains("12 blank")
    expect run_command("page fill 0 300").exit_code == 1
  })
}

test "a fill stays inside lines on other layers, whatever its own layer holds" with scenarios {
  with_page(() => {
    _ = output_of("draw rect 256 0 1 299")
    _ = output_of("draw rect 100 0 1 300 --layer 2")
    _ = output_of("draw rect 256 299 1 1 --layer 2")
    (arguments, changed) = each(
      ("100 0 --lines 1", 600 * 300 - 600),
      ("100 0 --lines 1 --erase", 301),
      ("256 0 --lines 1", 0),
      ("101 0 --lines 2,1,2", 155 * 300),
      ("100 0 --lines 1,2", 0),
      ("101 0 --lines 1,2 --erase", 0),
    )

    before = page_files()
    expect output_of("--memory 0 fill {arguments} --layer 2") == "{changed} pixels changed\n"
    expect output_of("export 255 298 3 2") == ".#.\n...\n"
    if changed > 0 { expect output_of("undo") == "undone, 3 steps left\n" }
    expect page_files() == before
  })
}

const bad_tone = "a tone needs 1 to 1024 rows, of one length from 1 to 1024"

test "a panel with a gap that is closed on a spare layer is toned, filled and scraped"
    with scenarios {
  with_machine(() => {
    write_file(
      "art",
      "##########\n#........#\n#...##...#\n#...##....\n#........#\n#........#\n#########.\n",
    )
    write_file("stripes", "###\n...\n.#.\n...\n")
    write_file("ragged", "#.\n#\n")
    write_file("bars", "#....\n")
    expect output_of("new 300 300 --layers 3") == ""
    expect output_of("draw grid 251 253 art") == "32 pixels changed\n"
    expect output_of("draw rect 260 256 1 1 --layer 3") == "1 pixel changed\n"
    expect output_of("fill 252 255 --layer 2 --lines 3,1 --tone stripes") == "12 pixels changed\n"
    expect output_of("export 250 253 12 7 --layer 1,2") == """
      .##########.
      .#.#..#..##.
      .#...##...#.
      .#########..
      .#........#.
      .#.#..#..##.
      .#########..

      """
    expect run_command("page fill 251 253 --layer 2 --lines 1 --tone ragged") == refusal(bad_tone)
    expect output_of("fill 252 256 --layer 2 --lines 1,3") == "24 pixels changed\n"
    expect output_of("fill 259 258 --layer 2 --erase --tone bars") == "3 pixels changed\n"
  })
}

test "a tone that changes nothing is no step" with scenarios {
  with_page(() => {
    write_file("blank", ".\n")
    write_file("stripes", ".#\n")
    expect output_of("fill 0 0 --tone stripes") == "{300 * 300} pixels changed\n"
    before = page_files()
    options = each("stripes", "stripes --lines 2", "blank --layer 2", "blank --lines 2 --erase")
    expect output_of("--memory 0 fill 0 0 --tone {options}") == "0 pixels changed\n"
    expect page_files() == before
  })
}

test "a tone that can't be read fails just as a grid does" with scenarios {
  with_page(() => {
    write_file("art/stray", "#.\n#x\n")
    before = page_files()
    (file, exit_code) = each(("art", 3), ("missing", 3), ("art/stray", 1))
    result = run_command("page fill 0 0 --tone {file}")
    expect result == run_command("page draw grid 0 0 {file}")
    expect result.exit_code == exit_code and result.stdout == "" and page_files() == before
  })
}
