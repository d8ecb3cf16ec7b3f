// A kill, a power cut or a failing disk during a command.
import server/scenarios { check_all_or_nothing, run_command, set_disk_fault, write_file }
import ../main { output_of, reads, with_drawing, with_machine, with_page }

test "whatever fails, a page is made completely or not at all" with scenarios {
  with_machine(() => {
    check_all_or_nothing("page new 600 300", reads: ["page info"])
  })
}

// With no memory to spare, a command overwrites blocks several times before it has finished.
table Change     | arguments: Str {
  fill           | "page fill 0 0"
  fill_in_parts  | "page --memory 0 fill 0 0"
  erase_in_parts | "page --memory 0 draw rect 0 0 590 290 --erase"
}

test "whatever fails, a change is made completely or not at all" with scenarios {
  set_time_limit(120s)
  with_drawing(() => check_all_or_nothing(each(Change.all).arguments, reads: reads))
}

// It crosses a border, so a tile is saved while the grid's file is still being read.
test "whatever fails, a grid is drawn completely or not at all" with scenarios {
  set_time_limit(120s)
  with_drawing(() => {
    write_file("dash", "####\n")
    check_all_or_nothing("page --memory 0 draw grid 254 205 dash", reads: reads)
  })
}

test "whatever fails, a tone is laid completely or not at all" with scenarios {
  set_time_limit(120s)
  with_drawing(() => {
    write_file("stripes", "#\n.\n")
    check_all_or_nothing("page --memory 0 fill 599 299 --layer 2 --lines 1 --tone stripes", reads: [
      "page export 0 200 600 100 --layer 1,2",
      "page info",
    ])
  })
}

test "whatever fails, an undo is made completely or not at all" with scenarios {
  with_page(() => {
    _ = output_of("draw line 0 299 599 240")
    _ = output_of("--memory 0 fill 0 0")
    check_all_or_nothing("page undo", reads: reads)
  })
}

test "whatever fails, several steps are all undone or none is" with scenarios {
  set_time_limit(120s)
  with_drawing(() => {
    _ = output_of("draw rect 0 0 9 9 --layer 2 --erase")
    _ = output_of("--memory 0 fill 0 0")
    check_all_or_nothing("page undo --steps 2", reads: reads)
  })
}

test "a full disk fails a fill, and leaves the page as it was" with scenarios {
  with_drawing(() => {
    before = reads.map(arguments => run_command(arguments))
    set_disk_fault(:full)
    expect run_command("page fill 0 0").exit_code == 3
    set_disk_fault(:ok)
    expect reads.map(arguments => run_command(arguments)) == before
  })
}
