// Files that are damaged or lost.
import server/scenarios { CommandResult, read_file_bytes, remove_file, run_command, write_file }
import ../main { PageFile, expect_all_refused, not_together_or_damaged, refusal, with_drawing }

test "a damaged byte is reported, or does no harm" (file: PageFile, position: u32) with scenarios {
  with_drawing(() => {
    path = "page/canvas.{file.name}"
    commands = ["page export 0 200 600 100", "page undo", "page undo", "page export 0 200 600 100"]
    intact = PageFile.all.map(each_file => read_file_bytes("page/canvas.{each_file.name}") else [])
    expected = commands.map(arguments => run_command(arguments))

    for at, each_file in PageFile.all { write_file("page/canvas.{each_file.name}", intact[at]) }
    var damaged = copy intact[Int(file)]
    damaged[Int(position) % damaged.size] ^= 0x10
    write_file(path, damaged)
    for at, arguments in commands {
      result = run_command(arguments)
      if result == expected[at] { continue }
      expect file != :head
      expect result == CommandResult { exit_code: 3, stderr: "canvas: \"{path}\" is damaged\n" }
      return
    }
  })
}

test "damage to either half of the label is reported as damage" with scenarios {
  with_drawing(() => {
    var tiles = PageFile.tiles.contents()
    tiles[each(0, 100, 2048, 4095)] ^= 1
    PageFile.tiles.put_back(tiles)
    expect_all_refused(`"page/canvas.tiles" is damaged`)
  })
}

test "empty tiles are refused, as another moment's or as damaged" with scenarios {
  with_drawing(() => {
    PageFile.tiles.put_back([])
    expect_all_refused(not_together_or_damaged)
  })
}

test "a page that has lost its head isn't said to be absent" with scenarios {
  with_drawing(() => {
    remove_file("page/canvas.head")
    expect run_command("page info").exit_code == 3
  })
}

test "whichever file is lost, every command names it and changes nothing" with scenarios {
  with_drawing(() => {
    paths = PageFile.all.map(file => "page/canvas.{file.name}")
    lost = paths[each(0..3)]
    remove_file(lost)
    before = paths.map(path => read_file_bytes(path))

    expect run_command("page new 5 5") == refusal("there is already a page in page")
    for arguments in ["info", "export 0 0 1 1", "undo", "fill 0 0", "draw rect 0 0 1 1"] {
      expect run_command("page {arguments}")
        == CommandResult { exit_code: 3, stderr: "canvas: \"{lost}\": no such file or folder\n" }
    }

    expect paths.map(path => read_file_bytes(path)) == before
  })
}
