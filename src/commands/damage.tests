// Files that are damaged or lost.
import server/scenarios { CommandResult, remove_file, run_command }
import ../main {
  PageFile, copy_page, expect_all_refused, not_together_or_damaged, page_files, refusal,
  with_drawing,
}

test "a damaged byte is reported, or does no harm" (file: PageFile, position: u32) with scenarios {
  with_drawing(() => {
    commands = ["page export 0 200 600 100", "page undo", "page undo", "page export 0 200 600 100"]
    copy_page("page", "intact")
    expected = commands.map(arguments => run_command(arguments))

    copy_page("intact", "page")
    var damaged = file.contents()
    damaged[Int(position) % damaged.size] ^= 0x10
    file.put_back(damaged)
    for at, arguments in commands {
      result = run_command(arguments)
      if result == expected[at] { continue }
      expect file != :head
      expect result
        == CommandResult { exit_code: 3, stderr: "canvas: \"{file.path()}\" is damaged\n" }
      return
    }
  })
}

test "damage to either half of the label is reported as damage" with scenarios {
  with_drawing(() => {
    var tiles = PageFile.tiles.contents()
    tiles[each(0, 100, 2048, 4095)] ^= 1
    PageFile.tiles.put_back(tiles)
    expect_all_refused(`"page/canvas.tiles" is damaged`)
  })
}

test "empty tiles are refused, as another moment's or as damaged" with scenarios {
  with_drawing(() => {
    PageFile.tiles.put_back([])
    expect_all_refused(not_together_or_damaged)
  })
}

test "a page that has lost its head isn't said to be absent" with scenarios {
  with_drawing(() => {
    remove_file("page/canvas.head")
    expect run_command("page info").exit_code == 3
  })
}

test "whichever file is lost, every command names it and changes nothing" with scenarios {
  with_drawing(() => {
    lost = each(PageFile.all).path()
    remove_file(lost)
    before = page_files()

    expect run_command("page new 5 5") == refusal("there is already a page in page")
    expect page_files() == before
    expect_all_refused("\"{lost}\": no such file or folder")
  })
}
