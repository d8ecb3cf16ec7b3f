// A file that is put back from another moment or page.
import server/scenarios { CommandResult, run_command }
import ../main {
  PageFile, copy_page, expect_all_refused, not_together, output_of, page_files, top_row,
  with_machine, with_page,
}

test "a head or tiles from before the last step are refused, until put right" with scenarios {
  with_page(() => {
    file = each(PageFile.head, PageFile.tiles)
    _ = output_of("draw rect 1 0 3 1")
    earlier = file.contents()
    _ = output_of("draw rect 6 0 4 1")
    right = file.contents()

    file.put_back(earlier)
    expect_all_refused(not_together)

    file.put_back(right)
    expect top_row() == ".###..####..\n"
    expect output_of("undo") == "undone, 1 step left\n"
    expect top_row() == ".###........\n"
  })
}

test "a copy of the whole folder is a page of its own" with scenarios {
  with_page(() => {
    _ = output_of("draw rect 1 0 3 1")
    copy_page("page", "copy")
    _ = output_of("draw rect 6 0 4 1")
    expect run_command("copy draw rect 7 0 4 1").stdout == "4 pixels changed\n"

    file = each(PageFile.head, PageFile.tiles)
    file.put_back(file.contents("copy"))
    expect_all_refused(not_together)

    expect run_command("copy export 0 0 12 1").stdout == ".###...####.\n"
    expect run_command("copy undo").stdout == "undone, 1 step left\n"
    expect run_command("copy undo").stdout == "undone, 0 steps left\n"
  })
}

const damaged_history = CommandResult {
  exit_code: 3,
  stderr: "canvas: \"page/canvas.history\" is damaged\n",
}

test "a history that has another step in the last one's place stops an undo" with scenarios {
  with_machine(() => {
    for step in ["new 600 600", "draw rect 1 0 3 1", "draw rect 300 0 1 1"] { _ = output_of(step) }
    earlier = PageFile.history.contents()
    for step in ["undo", "draw rect 0 300 1 1"] { _ = output_of(step) }
    PageFile.history.put_back(earlier)

    before = page_files()
    expect run_command("page undo") == damaged_history
    expect page_files() == before
    expect top_row() == ".###........\n"
    expect output_of("export 0 300 2 1") == "#.\n"
  })
}

test "with an empty history, new steps can still be made and undone" with scenarios {
  with_page(() => {
    _ = output_of("draw rect 1 0 3 1")
    PageFile.history.put_back([])
    expect run_command("page undo") == damaged_history
    expect output_of("draw rect 6 0 4 1") == "4 pixels changed\n"
    expect run_command("page undo --steps 2") == damaged_history
    expect output_of("undo") == "undone, 1 step left\n"
    expect top_row() == ".###........\n"
  })
}
