// These tests run the real main on a simulated machine.
import file_details
import server/scenarios {
  CommandResult, HostProcess, check_all_or_nothing, check_concurrent, main_host, read_file_bytes,
  remove_file, run_command, set_disk_fault, start_command, write_file,
}
import sim

// Runs a test's commands on a machine that has a blank page of two layers, with 3 by 2 tiles each.
fn with_page(scene: fn()) {
  scenarios.run(main, autostart: false, () => {
    expect run_command("page new 600 300 --layers 2") == CommandResult {}
    scene()
  })
}

// Runs a command on the page, expects it to succeed, and returns what it printed.
fn output_of(arguments: Str) -> Text {
  result = run_command("page {arguments}")
  expect result.exit_code == 0 and result.stderr == ""
  result.stdout
}

fn refusal(message: Str) -> CommandResult {
  CommandResult { exit_code: 1, stderr: "canvas: {message}\n" }
}

test "drawing, erasing and undoing across a corner of four tiles" with scenarios {
  with_page(() => {
    expect output_of("draw rect 254 255 4 2") == "8 pixels changed\n"
    expect output_of("draw rect 255 256 1 9 --erase") == "1 pixel changed\n"
    expect output_of("export 253 254 6 4") == "......\n.####.\n.#.##.\n......\n"
    expect output_of("undo") == "undone, 1 step left\n"
    expect output_of("export 253 254 6 4") == "......\n.####.\n.####.\n......\n"
    expect output_of("undo") == "undone, 0 steps left\n"
    expect output_of("export 253 255 6 2") == "......\n......\n"
    expect run_command("page undo") == refusal("there is nothing to undo")
  })
}

test "steps of different kinds and layers are taken back at once" with scenarios {
  scenarios.run(main, autostart: false, () => {
    expect output_of("new 300 300 --layers 2") == ""
    expect output_of("draw rect 254 254 4 3") == "12 pixels changed\n"
    before = page_files()
    expect output_of("draw line 254 254 257 257 --erase") == "3 pixels changed\n"
    expect output_of("draw rect 0 0 1 1 --erase") == "0 pixels changed\n"
    expect output_of("fill 0 0 --layer 2 --lines 1") == "89990 pixels changed\n"
    expect output_of("undo --steps 2") == "undone, 1 step left\n"
    expect run_command("page undo --steps 2") == refusal("there is only 1 step to undo")
    expect output_of("export 253 253 6 5 --layer 1,2") == "......\n.####.\n.####.\n.####.\n......\n"
    expect page_files() == before
  })
}

test "an undo may take back all the steps, but no more" with scenarios {
  with_drawing(() => {
    before = page_files()
    for count in ["4", "2147483647"] {
      expect run_command("page undo --steps {count}") == refusal("there are only 3 steps to undo")
    }

    for count in ["0", "-1", "2147483648", "1.5", "1,2", "x", ""] {
      result = run_command("page undo --steps={count}")
      expect result.exit_code == 2 and result.stdout == ""
    }

    expect page_files() == before
    expect output_of("undo --steps 3") == "undone, 0 steps left\n"
    expect output_of("info").contains("steps: 0\ntiles: 12 blank")
    expect run_command("page undo --steps 3") == refusal("there is nothing to undo")
  })
}

test "the help has undo's option" with scenarios {
  with_page(() => {
    expect output_of(each("--help", "undo --help")).contains("--steps N")
  })
}

test "a line is the same from either end" with scenarios {
  with_page(() => {
    expect output_of("draw line 253 254 259 257") == "7 pixels changed\n"
    expect output_of("draw line 259 257 253 254") == "0 pixels changed\n"
    expect output_of("draw line 254 257 254 257") == "1 pixel changed\n"
    expect output_of("export 253 254 7 4") == "#......\n.##....\n...##..\n.#...##\n"
    expect run_command("page draw line 0 0 600 0").exit_code == 1
  })
}

test "a grid paints its # and leaves the rest alone" with scenarios {
  with_page(() => {
    write_file("grid", "#.##\r\n\n.#")
    _ = output_of("draw rect 255 254 1 3")
    expect output_of("draw grid 254 254 grid") == "3 pixels changed\n"
    expect output_of("export 254 254 5 3") == "####.\n.#...\n.#...\n"
    expect output_of("draw grid 254 254 grid --erase") == "4 pixels changed\n"
    expect output_of("export 254 254 5 3") == ".#...\n.#...\n.....\n"
  })
}

test "a screen tone as wide as the page reads back, and is saved raw" with scenarios {
  with_page(() => {
    tone = "{"#.".repeat(300)}\r\n{".#".repeat(300)}\r\n".repeat(20)
    write_file("tone", tone)
    expect output_of("draw grid 0 0 tone") == "12000 pixels changed\n"
    expect output_of("export 0 0 600 40") == tone.replace("\r", "")
    expect output_of("info").contains("9 blank, 0 solid, 1 run-length, 2 raw")
  })
}

test "a grid as wide as the page may have a byte-order mark and CR LF" with scenarios {
  with_page(() => {
    write_file("grid", "\u{feff}{"#".repeat(600)}\r\n")
    expect run_command("page draw grid 0 0 grid")
      == CommandResult { stdout: "600 pixels changed\n" }
  })
}

test "a folder that is given as a grid is called a folder" with scenarios {
  with_page(() => {
    write_file("art/tone.txt", "#.#\n")
    expect run_command("page draw grid 0 0 art")
      == CommandResult { exit_code: 3, stderr: "canvas: \"art\": it's a folder\n" }
  })
}

test "a grid that goes wrong partway leaves nothing behind" with scenarios {
  with_page(() => {
    _ = output_of("draw rect 0 0 9 9")
    before = read_file_bytes("page/canvas.tiles")
    (last_line, message) = each(
      ("#x", "line 41 of the grid isn't all # and ."),
      (".".repeat(600), "that goes outside the page, which is 600 x 300"),
      (".".repeat(9000), "that goes outside the page, which is 600 x 300"),
    )

    write_file("grid", "{"#.".repeat(299)}\n".repeat(40) + last_line)
    expect run_command("page --memory 0 draw grid 1 0 grid") == refusal(message)
    expect read_file_bytes("page/canvas.tiles") == before
  })
}

test "a fill crosses tile borders, and stops at a thin diagonal line" with scenarios {
  with_page(() => {
    for ends in ["256 253 259 256", "259 256 256 259", "256 259 253 256", "253 256 256 253"] {
      _ = output_of("draw line {ends}")
    }

    expect output_of("fill 256 253") == "0 pixels changed\n"
    expect output_of("fill 599 299") == "{600 * 300 - 25} pixels changed\n"
    expect output_of("export 252 255 9 3") == "###...###\n##.....##\n###...###\n"
    expect output_of("fill 256 256") == "13 pixels changed\n"
    expect output_of("info").contains("6 blank, 6 solid, 0 run-length, 0 raw")
    expect output_of("fill 0 0 --erase") == "180000 pixels changed\n"
    expect output_of("info").contains("12 blank")
    expect run_command("page fill 0 300").exit_code == 1
  })
}

test "a fill stays inside lines on other layers, whatever its own layer holds" with scenarios {
  with_page(() => {
    _ = output_of("draw rect 256 0 1 299")
    _ = output_of("draw rect 100 0 1 300 --layer 2")
    _ = output_of("draw rect 256 299 1 1 --layer 2")
    (arguments, changed) = each(
      ("100 0 --lines 1", 600 * 300 - 600),
      ("100 0 --lines 1 --erase", 301),
      ("256 0 --lines 1", 0),
      ("101 0 --lines 2,1,2", 155 * 300),
      ("100 0 --lines 1,2", 0),
      ("101 0 --lines 1,2 --erase", 0),
    )

    before = page_files()
    expect output_of("--memory 0 fill {arguments} --layer 2") == "{changed} pixels changed\n"
    expect output_of("export 255 298 3 2") == ".#.\n...\n"
    if changed > 0 { expect output_of("undo") == "undone, 3 steps left\n" }
    expect page_files() == before
  })
}

const bad_tone = "a tone needs 1 to 1024 rows, of one length from 1 to 1024"

test "a panel with a gap that is closed on a spare layer is toned, filled and scraped"
    with scenarios {
  scenarios.run(main, autostart: false, () => {
    write_file(
      "art",
      "##########\n#........#\n#...##...#\n#...##....\n#........#\n#........#\n#########.\n",
    )
    write_file("stripes", "###\n...\n.#.\n...\n")
    write_file("ragged", "#.\n#\n")
    write_file("bars", "#....\n")
    expect output_of("new 300 300 --layers 3") == ""
    expect output_of("draw grid 251 253 art") == "32 pixels changed\n"
    expect output_of("draw rect 260 256 1 1 --layer 3") == "1 pixel changed\n"
    expect output_of("fill 252 255 --layer 2 --lines 3,1 --tone stripes") == "12 pixels changed\n"
    expect output_of("export 250 253 12 7 --layer 1,2") == """
      .##########.
      .#.#..#..##.
      .#...##...#.
      .#########..
      .#........#.
      .#.#..#..##.
      .#########..

      """
    expect run_command("page fill 251 253 --layer 2 --lines 1 --tone ragged") == refusal(bad_tone)
    expect output_of("fill 252 256 --layer 2 --lines 1,3") == "24 pixels changed\n"
    expect output_of("fill 259 258 --layer 2 --erase --tone bars") == "3 pixels changed\n"
  })
}

test "a tone that can't be read fails just as a grid does" with scenarios {
  with_page(() => {
    write_file("art/stray", "#.\n#x\n")
    before = page_files()
    (file, exit_code) = each(("art", 3), ("missing", 3), ("art/stray", 1))
    result = run_command("page fill 0 0 --tone {file}")
    expect result == run_command("page draw grid 0 0 {file}")
    expect result.exit_code == exit_code and result.stdout == "" and page_files() == before
  })
}

// Keeps the page open meanwhile, as an export does whose output nobody reads.
fn during_export<T>(scene: fn() -> T) -> T {
  main_host().run_function(() => {
    _reader = Store.open_to_read("page") catch _ { panic("the page opens") }
    scene()
  })
}

type PageState = free | busy | damaged | absent

test "a grid or a tone that is no ordinary file is refused at once, whatever the page's state"
    with scenarios {
  with_page(() => {
    write_file("art/dots.txt", "#.\n")
    main_host().run_function(() => { expect file_details.make_pipe("pipe", 0o600) succeeds })
    state = each(PageState.all)
    if state == :damaged { write_file("page/canvas.head", "") }
    page = if state == :absent { "nowhere" } else { "page" }
    (file, reason) = each(("art", "a folder"), ("missing", "no such file"), ("pipe", "a pipe"))
    arguments = "{page} {each("draw grid 0 0", "fill 0 0 --tone")} {file}"

    if state == :busy {
      during_export(() => expect_refused_at_once(arguments, file, reason))
    } else {
      expect_refused_at_once(arguments, file, reason)
    }
  })
}

fn expect_refused_at_once(arguments: Str, file: Str, reason: Str) {
  process = start_command(arguments)
  expect process.wait_for_exit(100ms) == 3 and process.stdout() == ""
  expect process.stderr().starts_with("canvas: \"{file}\": ") and process.stderr().contains(reason)
}

test "a tone that changes nothing is no step" with scenarios {
  with_page(() => {
    write_file("blank", ".\n")
    write_file("stripes", ".#\n")
    expect output_of("fill 0 0 --tone stripes") == "{300 * 300} pixels changed\n"
    before = page_files()
    options = each("stripes", "stripes --lines 2", "blank --layer 2", "blank --lines 2 --erase")
    expect output_of("--memory 0 fill 0 0 --tone {options}") == "0 pixels changed\n"
    expect page_files() == before
  })
}

test "layers are separate, and info counts the tiles of them all" with scenarios {
  with_page(() => {
    _ = output_of("draw rect 0 0 256 257 --layer 2")
    expect output_of("export 0 0 2 1") == "..\n"
    expect output_of("export 0 0 2 1 --layer 2") == "##\n"
    expect output_of("export 255 0 2 1 --layer 2 --format pbm").starts_with("P4\n2 1\n")
    expect output_of("info") == """
      size: 600 x 300
      layers: 2
      steps: 1
      tiles: 10 blank, 1 solid, 1 run-length, 0 raw
      tile bytes: 3

      """
  })
}

test "an export has ink wherever a listed layer has" with scenarios {
  with_page(() => {
    _ = output_of("draw rect 253 0 3 1")
    _ = output_of("draw rect 255 0 3 2 --layer 2")
    layers = each("1,2", "2,1", "2,1,2")
    expect output_of("export 252 0 7 2 --layer {layers}") == ".#####.\n...###.\n"
    expect output_of("export 252 0 7 2 --layer {layers} --format pbm").bytes
      == concat(["P4\n7 2\n", [0x7c, 0x1c]])
  })
}

test "a wrong list of layers is a wrong command line, and a missing layer is refused"
    with scenarios {
  with_page(() => {
    command = each("page export 0 0 1 1 --format pbm --layer", "page fill 0 0 --lines")
    _ = output_of("draw rect 0 0 1 1")  // So the fill's area is empty.
    for list in ["", "1,", "1,,2", "0", "1,65536", "1,x"] {
      result = run_command("{command}={list}")
      expect result.exit_code == 2 and result.stdout == ""
    }

    expect run_command("{command} 1,3") == refusal("the page's last layer is 2")
    expect run_command("page fill 0 0 --layer 1,2").exit_code == 2
    expect run_command("page draw rect 0 0 1 1 --layer 1,2").exit_code == 2
  })
}

test "an option that is given twice is a wrong command line" with scenarios {
  with_drawing(() => {
    before = page_files()
    for (arguments, option) in [
      ("page fill 0 0 --layer 2 --lines 1 --lines 2", "--lines"),
      ("page fill --layer=2 0 0 --layer 2", "--layer"),
      ("page fill 0 0 --tone tone --tone missing", "--tone"),
      ("page fill 0 0 --erase --layer 2 --erase", "--erase"),
      ("page draw rect 0 0 1 1 --layer 2 --layer 1", "--layer"),
      ("page draw line 0 0 1 1 --erase --erase", "--erase"),
      ("page draw grid 0 0 tone --layer 1 --layer 1", "--layer"),
      ("page undo --steps 1 --steps 1", "--steps"),
      ("page export 0 0 12 1 --layer 1 --layer 2", "--layer"),
      ("page export 0 0 12 1 --format pbm --format text", "--format"),
      ("page --memory 0 --memory 0 info", "--memory"),
      ("--memory 0 page info --memory 9", "--memory"),
      ("page draw --memory 0 rect 0 0 1 1 --memory 0", "--memory"),
      ("other new 5 5 --layers 2 --layers 3", "--layers"),
    ] {
      result = run_command(arguments)
      expect result.exit_code == 2 and result.stdout == ""
      expect result.stderr.contains("{option} was given twice")
    }

    expect page_files() == before and read_file_bytes("other/canvas.head") is none
  })
}

test "a file that is named like an option doesn't repeat it" with scenarios {
  with_page(() => {
    write_file("--erase", "#")
    expect output_of("draw grid 0 0 -- --erase") == "1 pixel changed\n"
    expect output_of("draw grid 0 0 --erase -- --erase") == "1 pixel changed\n"
  })
}

test "a layer may be repeated inside one list" with scenarios {
  scenarios.run(main, autostart: false, () => {
    expect output_of("new 12 1 --layers 3") == ""
    expect output_of("draw rect 4 0 1 1") == "1 pixel changed\n"
    expect output_of("fill 0 0 --layer 2 --lines 1,3,1") == "4 pixels changed\n"
    expect output_of("export 0 0 12 1 --layer 2,1,2") == "#####.......\n"
  })
}

test "a command that doesn't suit the page is refused" with scenarios {
  with_page(() => {
    outside = refusal("that goes outside the page, which is 600 x 300")
    expect run_command("page draw rect 599 0 2 1") == outside
    expect run_command("page export 0 299 1 2") == outside
    expect run_command("page draw rect 0 0 1 1 --layer 3") == refusal("the page's last layer is 2")
    expect run_command("page new 5 5") == refusal("there is already a page in page")
    expect run_command("other info") == refusal("there is no page in other")
    expect run_command("page draw rect -1 0 1 1").exit_code == 2
    expect run_command("other new 0 5").exit_code == 2
    expect output_of("info").contains("steps: 0")
  })
}

test "a reader that goes away ends an export with 141" with scenarios {
  with_page(() => {
    process = start_command("page export 0 0 600 300")
    process.close_output()
    expect process.wait_for_exit(1m) == 141
  })
}

// The page has tiles of all four forms, and three steps to undo.
fn with_drawing(scene: fn()) {
  with_page(() => {
    write_file("tone", "{"#.".repeat(120)}\n".repeat(40))
    _ = output_of("draw grid 2 210 tone")
    _ = output_of("draw line 0 299 599 240")
    _ = output_of("draw rect 0 0 256 256 --layer 2")
    scene()
  })
}

// These print what the page holds. The first is the one that has to reverse an unfinished step.
const reads: List<Text> = ["page export 0 200 600 100", "page info"]

// With no memory to spare, a command overwrites blocks several times before it has finished.
table Change     | arguments: Str {
  fill           | "page fill 0 0"
  fill_in_parts  | "page --memory 0 fill 0 0"
  erase_in_parts | "page --memory 0 draw rect 0 0 590 290 --erase"
}

test "whatever fails, a change is made completely or not at all" with scenarios {
  set_time_limit(120s)
  with_drawing(() => check_all_or_nothing(each(Change.all).arguments, reads: reads))
}

// It crosses a border, so a tile is saved while the grid's file is still being read.
test "whatever fails, a grid is drawn completely or not at all" with scenarios {
  set_time_limit(120s)
  with_drawing(() => {
    write_file("dash", "####\n")
    check_all_or_nothing("page --memory 0 draw grid 254 205 dash", reads: reads)
  })
}

test "whatever fails, a tone is laid completely or not at all" with scenarios {
  set_time_limit(120s)
  with_drawing(() => {
    write_file("stripes", "#\n.\n")
    check_all_or_nothing("page --memory 0 fill 599 299 --layer 2 --lines 1 --tone stripes", reads: [
      "page export 0 200 600 100 --layer 1,2",
      "page info",
    ])
  })
}

test "whatever fails, an undo is made completely or not at all" with scenarios {
  with_page(() => {
    _ = output_of("draw line 0 299 599 240")
    _ = output_of("--memory 0 fill 0 0")
    check_all_or_nothing("page undo", reads: reads)
  })
}

test "whatever fails, several steps are all undone or none is" with scenarios {
  set_time_limit(120s)
  with_drawing(() => {
    _ = output_of("draw rect 0 0 9 9 --layer 2 --erase")
    _ = output_of("--memory 0 fill 0 0")
    check_all_or_nothing("page undo --steps 2", reads: reads)
  })
}

test "whatever fails, a page is made completely or not at all" with scenarios {
  scenarios.run(main, autostart: false, () => {
    check_all_or_nothing("page new 600 300", reads: ["page info"])
  })
}

table Concurrent | arguments: Str {
  fill           | "page fill 0 0"
  draw           | "page draw rect 300 0 1 300"
  undo           | "page undo"
  undo_two       | "page undo --steps 2"
  export         | "page export 290 250 20 20"
}

test "two commands at once act as if one ran after the other" (
  first: Concurrent,
  second: Concurrent,
) with scenarios {
  set_time_limit(120s)
  with_drawing(() => check_concurrent(first.arguments, second.arguments, reads: reads))
}

test "a full disk fails a fill, and leaves the page as it was" with scenarios {
  with_drawing(() => {
    before = reads.map(arguments => run_command(arguments))
    set_disk_fault(:full)
    expect run_command("page fill 0 0").exit_code == 3
    set_disk_fault(:ok)
    expect reads.map(arguments => run_command(arguments)) == before
  })
}

type PageFile = head | history | tiles

test "a damaged byte is reported, or does no harm" (file: PageFile, position: u32) with scenarios {
  with_drawing(() => {
    path = "page/canvas.{file.name}"
    commands = ["page export 0 200 600 100", "page undo", "page undo", "page export 0 200 600 100"]
    intact = PageFile.all.map(each_file => read_file_bytes("page/canvas.{each_file.name}") else [])
    expected = commands.map(arguments => run_command(arguments))

    for at, each_file in PageFile.all { write_file("page/canvas.{each_file.name}", intact[at]) }
    var damaged = copy intact[Int(file)]
    damaged[Int(position) % damaged.size] ^= 0x10
    write_file(path, damaged)
    for at, arguments in commands {
      result = run_command(arguments)
      if result == expected[at] { continue }
      expect file != :head
      expect result == CommandResult { exit_code: 3, stderr: "canvas: \"{path}\" is damaged\n" }
      return
    }
  })
}

test "a page that has lost its head isn't said to be absent" with scenarios {
  with_drawing(() => {
    remove_file("page/canvas.head")
    expect run_command("page info").exit_code == 3
  })
}

test "whichever file is lost, every command names it and changes nothing" with scenarios {
  with_drawing(() => {
    paths = PageFile.all.map(file => "page/canvas.{file.name}")
    lost = paths[each(0..3)]
    remove_file(lost)
    before = paths.map(path => read_file_bytes(path))

    expect run_command("page new 5 5") == refusal("there is already a page in page")
    for arguments in ["info", "export 0 0 1 1", "undo", "fill 0 0", "draw rect 0 0 1 1"] {
      expect run_command("page {arguments}")
        == CommandResult { exit_code: 3, stderr: "canvas: \"{lost}\": no such file or folder\n" }
    }

    expect paths.map(path => read_file_bytes(path)) == before
  })
}

// The first release wrote these pages of 600 by 600. The drawn one has the steps
// `draw rect 1 0 3 1` and `draw rect 6 0 4 1`. So has the killed one, in which `fill 0 0` was then
// killed.
const old_pages = embed "old_pages/"

type OldPage = blank | drawn | killed

fn with_old_page(page: OldPage, scene: fn()) {
  scenarios.run(main, autostart: false, () => {
    for (path, contents) in old_pages {
      if path.strip_prefix("{page.name}/") is some(name) { write_file("page/{name}", contents) }
    }

    scene()
  })
}

fn top_row() -> Text { output_of("export 0 0 12 1") }

test "a page of the first release opens, recovers, changes and undoes" with scenarios {
  page = each(OldPage.all)
  with_old_page(page, () => {
    if each(false, true) {
      _ = output_of("--memory 0 fill 0 0")
      _ = output_of("draw line 0 0 599 599 --erase")
      expect top_row() == ".###########\n"
      for _ in 0..2 { _ = output_of("undo") }
    }

    if page != :blank {
      expect top_row() == ".###..####..\n"
      expect output_of("undo") == "undone, 1 step left\n"
      expect top_row() == ".###........\n"
      expect output_of("undo") == "undone, 0 steps left\n"
    }

    expect top_row() == "............\n"
  })
}

test "one undo takes back steps of both this release and the first" with scenarios {
  with_old_page(each(OldPage.drawn, OldPage.killed), () => {
    _ = output_of("--memory 0 fill 0 0")
    _ = output_of("draw line 0 0 599 599 --erase")
    (count, left, row) = each(
      (2, "2 steps", ".###..####.."),
      (3, "1 step", ".###........"),
      (4, "0 steps", "............"),
    )

    expect output_of("undo --steps {count}") == "undone, {left} left\n"
    expect top_row() == "{row}\n"
    _ = output_of("draw rect 0 0 12 1")
    expect output_of("undo --steps {5 - count}") == "undone, 0 steps left\n"
    expect top_row() == "............\n"
  })
}

fn PageFile.contents(self, folder: Str = "page") -> List<u8> {
  read_file_bytes("{folder}/canvas.{@name}") else panic("the page has all its files")
}

fn PageFile.put_back(self, contents: [u8]) { write_file("page/canvas.{@name}", contents) }

fn page_files(folder: Str = "page") -> List<List<u8>> {
  PageFile.all.map(file => file.contents(folder))
}

const not_together = `"page/canvas.head" and "page/canvas.tiles" don't belong together`
const not_together_or_damaged = "{not_together}, or \"page/canvas.tiles\" is damaged"

fn expect_all_refused(message: Str) {
  before = page_files()
  for arguments in ["info", "export 0 0 12 1", "undo", "fill 0 0", "draw rect 0 0 1 1"] {
    expect run_command("page {arguments}")
      == CommandResult { exit_code: 3, stderr: "canvas: {message}\n" }
    expect page_files() == before
  }
}

test "a head or tiles from before the last step are refused, until put right" with scenarios {
  with_page(() => {
    file = each(PageFile.head, PageFile.tiles)
    _ = output_of("draw rect 1 0 3 1")
    earlier = file.contents()
    _ = output_of("draw rect 6 0 4 1")
    right = file.contents()

    file.put_back(earlier)
    expect_all_refused(not_together)

    file.put_back(right)
    expect top_row() == ".###..####..\n"
    expect output_of("undo") == "undone, 1 step left\n"
    expect top_row() == ".###........\n"
  })
}

test "empty tiles are refused, as another moment's or as damaged" with scenarios {
  with_drawing(() => {
    PageFile.tiles.put_back([])
    expect_all_refused(not_together_or_damaged)
  })
}

test "damage to either half of the label is reported as damage" with scenarios {
  with_drawing(() => {
    var tiles = PageFile.tiles.contents()
    tiles[each(0, 100, 2048, 4095)] ^= 1
    PageFile.tiles.put_back(tiles)
    expect_all_refused(`"page/canvas.tiles" is damaged`)
  })
}

test "a copy of the whole folder is a page of its own" with scenarios {
  with_page(() => {
    _ = output_of("draw rect 1 0 3 1")
    for file in PageFile.all { write_file("copy/canvas.{file.name}", file.contents()) }
    _ = output_of("draw rect 6 0 4 1")
    expect run_command("copy draw rect 7 0 4 1").stdout == "4 pixels changed\n"

    file = each(PageFile.head, PageFile.tiles)
    file.put_back(file.contents("copy"))
    expect_all_refused(not_together)

    expect run_command("copy export 0 0 12 1").stdout == ".###...####.\n"
    expect run_command("copy undo").stdout == "undone, 1 step left\n"
    expect run_command("copy undo").stdout == "undone, 0 steps left\n"
  })
}

test "two runs that make the same page at once leave one whole page" with scenarios {
  scenarios.run(main, autostart: false, () => {
    check_concurrent("page new 600 300", "page new 5 5", reads: ["page info"])
  })
}

test "whatever fails, an old page gets or loses its label with the whole step" with scenarios {
  set_time_limit(120s)
  page = each(OldPage.blank, OldPage.drawn)
  with_old_page(page, () => {
    is_undo = each(false, true)
    if is_undo { _ = output_of("fill 0 0") }
    command = if is_undo { "page undo" } else { "page fill 0 0" }

    // A second undo of the only step is refused, so it leaves any spare history to the next step.
    ignored_files: List<Text> = if is_undo and page == :blank {
      ["page/canvas.history"]
    } else {
      []
    }

    check_all_or_nothing(
      command,
      reads: ["page export 0 0 12 1", "page info"],
      ignored_files: ignored_files,
    )
  })
}

test "an old page's files from before and after its next step don't go together" with scenarios {
  with_old_page(each(OldPage.blank, OldPage.drawn), () => {
    file = each(PageFile.head, PageFile.tiles)
    earlier = file.contents()
    _ = output_of("fill 0 0")
    file.put_back(earlier)
    expect_all_refused(if file == :head { not_together } else { not_together_or_damaged })
  })
}

const damaged_history = CommandResult {
  exit_code: 3,
  stderr: "canvas: \"page/canvas.history\" is damaged\n",
}

test "a history that has another step in the last one's place stops an undo" with scenarios {
  scenarios.run(main, autostart: false, () => {
    for step in ["new 600 600", "draw rect 1 0 3 1", "draw rect 300 0 1 1"] { _ = output_of(step) }
    earlier = PageFile.history.contents()
    for step in ["undo", "draw rect 0 300 1 1"] { _ = output_of(step) }
    PageFile.history.put_back(earlier)

    before = page_files()
    expect run_command("page undo") == damaged_history
    expect page_files() == before
    expect top_row() == ".###........\n"
    expect output_of("export 0 300 2 1") == "#.\n"
  })
}

test "with an empty history, new steps can still be made and undone" with scenarios {
  with_page(() => {
    _ = output_of("draw rect 1 0 3 1")
    PageFile.history.put_back([])
    expect run_command("page undo") == damaged_history
    expect output_of("draw rect 6 0 4 1") == "4 pixels changed\n"
    expect run_command("page undo --steps 2") == damaged_history
    expect output_of("undo") == "undone, 1 step left\n"
    expect top_row() == ".###........\n"
  })
}

// The ways to restore "backup" as "page". Each leaves the page that it replaces in "aside".
type Restore = move_folder | move_files | delete_and_copy | copy_over

fn copy_page(from: Str, to: Str) {
  for file in PageFile.all { write_file("{to}/canvas.{file.name}", file.contents(from)) }
}

fn move(from: Path, to: Path) {
  main_host().run_function(() => { expect io.rename(from, to) succeeds })
}

fn Restore.run(self) {
  match self {
    :move_folder => {
      move("page", "aside")
      move("backup", "page")
    }
    :move_files => for file in PageFile.all {
      write_file("aside/canvas.{file.name}", "")
      move("page/canvas.{file.name}", "aside/canvas.{file.name}")
      move("backup/canvas.{file.name}", "page/canvas.{file.name}")
    }
    :delete_and_copy => {
      copy_page("page", "aside")
      main_host().run_function(() => { expect io.remove_tree("page") succeeds })
      copy_page("backup", "page")
    }
    :copy_over => {
      copy_page("page", "aside")
      copy_page("backup", "page")
    }
  }
}

// The backup has one step, and the page has either just that or one more.
fn with_backup(scene: fn()) {
  with_page(() => {
    _ = output_of("draw rect 0 0 3 1")
    copy_page("page", "backup")
    if each(false, true) { _ = output_of("draw rect 11 0 1 1") }
    scene()
  })
}

// `row` is the top row that the command leaves on the backup.
table Waiter | arguments: Str      | row: Str {
  draw       | "draw rect 5 0 2 1" | "###..##.....\n"
  fill       | "fill 9 9"          | "############\n"
  undo       | "undo"              | "............\n"
  export     | "export 0 0 12 1"   | "###.........\n"
}

test "a command that waits during a restore runs on the restored page, or changes nothing"
    with scenarios {
  with_backup(() => {
    (command, restore) = (each(Waiter.all), each(Restore.all))
    (replaced, restored) = (page_files(), page_files("backup"))
    process = main_host().run_function(() => {
      _change = Store.open_to_edit("page") catch _ { panic("the page opens") }
      waiting = start_waiting(command.arguments)
      restore.run()
      waiting
    })

    exit_code = process.wait_for_exit(1m)
    expect page_files("aside") == replaced
    if restore == :copy_over {
      expect exit_code == 0 and top_row() == command.row
      if command == :export { expect process.stdout() == command.row }
    } else {
      expect exit_code == 3 and process.stdout() == "" and page_files() == restored
      expect process.stderr()
        == "canvas: \"page/canvas.head\" was replaced or removed while this command was waiting\n"
    }
  })
}

test "whenever a backup is moved into place, a draw is whole on one copy or made on neither"
    with scenarios {
  with_backup(() => {
    restore = each(Restore.move_folder, Restore.move_files)
    before = [page_files(), page_files("backup")]
    operation = each(1..=60)
    (result, some(_)) = sim.pause_at_file_operation(
      operation,
      1m,
      () => run_command("page draw rect 5 0 2 1"),
      _ => restore.run(),
    ) else return

    expect operation < 60  // So no operation was left out.
    var changed = 0
    for at, folder in ["aside", "page"] {
      if page_files(folder) == before[at] { continue }
      expect run_command("{folder} export 0 0 8 1") == CommandResult { stdout: "###..##.\n" }
      changed += 1
    }

    expect (result.exit_code, changed) is (0, 1) | (3, 0)
  })
}

// Starts a command, and expects it to be waiting still after this time.
fn start_waiting(arguments: Str, time: Duration = 100ms) -> HostProcess {
  process = start_command("page {arguments}")
  expect process.wait_for_exit(time) is none
  process
}

test "a reader lets all the changes that are waiting go first" with scenarios {
  with_page(() => {
    _ = output_of("draw rect 0 0 3 1")
    arguments = each("export 0 0 12 1", "info")
    (changes, reader) = during_export(() => {
      var waiting: List<HostProcess> = [
        start_waiting(each("draw rect 5 0 2 1", "fill 9 9", "undo")),
      ]
      for x in 0..each(0, 2) { waiting.push(start_waiting("draw rect {x + 9} 0 1 1")) }
      (waiting, start_waiting(arguments, each(10ms, 4500ms)))
    })

    for change in changes { expect change.wait_for_exit(500ms) == 0 }
    expect reader.wait_for_exit(100ms) == 0 and reader.stdout() == output_of(arguments)
  })
}

test "readers go ahead side by side if a change hasn't begun after 5 seconds" with scenarios {
  with_page(() => {
    change = during_export(() => {
      waiting = start_waiting("draw rect 0 0 2 1", each(100ms, 6s))
      readers = List.filled_by(3, _ => start_command("page export 0 0 3 1"))
      expect readers[0].wait_for_exit(4990ms) is none
      for reader in readers {
        expect reader.wait_for_exit(50ms) == 0 and reader.stdout() == "...\n"
      }

      waiting
    })

    expect change.wait_for_exit(500ms) == 0 and top_row() == "##..........\n"
  })
}

test "a reader doesn't wait for a change that came after it" with scenarios {
  with_page(() => during_export(() => {
    earlier = List.filled_by(each(1..=3), _ => start_waiting("draw rect 0 0 2 1"))
    reader = start_waiting("export 0 0 3 1")
    later = start_waiting("fill 0 0")
    for change in reverse earlier {
      expect reader.wait_for_exit(100ms) is none
      change.signal(:kill)
    }

    expect reader.wait_for_exit(50ms) == 0
    later.signal(:kill)
  }))
}

test "a change that is killed while it waits holds up no reader" with scenarios {
  with_page(() => during_export(() => {
    change = start_waiting("draw rect 0 0 2 1")
    reader = start_waiting("export 0 0 3 1")
    change.signal(:kill)
    expect reader.wait_for_exit(50ms) == 0 and reader.stdout() == "...\n"
  }))
}

fn head_stat() -> io.Stat? {
  main_host().run_function(() => io.stat("page/canvas.head") catch _ { panic("the disk works") })
}

// Takes the page as an export does, if it's free.
fn try_to_lock() -> io.File? {
  main_host().run_function(() => {
    file = io.open("page/canvas.head") catch _ { panic("the page has a head") }
    file.lock(wait: 0s, shared: true) catch _ { return none }
    some(file)
  })
}

test "a change that has had its turn and failed doesn't wait for a later export" with scenarios {
  with_page(() => {
    untouched = head_stat()
    operation = each(1..=60)
    (exit_code, lock) = sim.pause_at_file_operation(
      operation,
      1m,
      () => start_command("page draw rect 599 0 2 1").wait_for_exit(1s),
      _ => if head_stat() == untouched { none } else { try_to_lock() },
    )

    if operation == 60 { expect lock is none }  // So no operation was left out.
    expect exit_code == 1
  })
}
