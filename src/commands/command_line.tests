// The help, wrong command lines, and commands that are refused.
import server/scenarios { read_file_bytes, run_command, write_file }
import ../main { output_of, page_files, refusal, with_drawing, with_machine, with_page }

test "the help has undo's option" with scenarios {
  with_page(() => {
    expect output_of(each("--help", "undo --help")).contains("--steps N")
  })
}

test "an option that is given twice is a wrong command line" with scenarios {
  with_drawing(() => {
    before = page_files()
    for (arguments, option) in [
      ("page fill 0 0 --layer 2 --lines 1 --lines 2", "--lines"),
      ("page fill --layer=2 0 0 --layer 2", "--layer"),
      ("page fill 0 0 --tone tone --tone missing", "--tone"),
      ("page fill 0 0 --erase --layer 2 --erase", "--erase"),
      ("page draw rect 0 0 1 1 --layer 2 --layer 1", "--layer"),
      ("page draw line 0 0 1 1 --erase --erase", "--erase"),
      ("page draw grid 0 0 tone --layer 1 --layer 1", "--layer"),
      ("page undo --steps 1 --steps 1", "--steps"),
      ("page export 0 0 12 1 --layer 1 --layer 2", "--layer"),
      ("page export 0 0 12 1 --format pbm --format text", "--format"),
      ("page --memory 0 --memory 0 info", "--memory"),
      ("--memory 0 page info --memory 9", "--memory"),
      ("page draw --memory 0 rect 0 0 1 1 --memory 0", "--memory"),
      ("other new 5 5 --layers 2 --layers 3", "--layers"),
    ] {
      result = run_command(arguments)
      expect result.exit_code == 2 and result.stdout == ""
      expect result.stderr.contains("{option} was given twice")
    }

    expect page_files() == before and read_file_bytes("other/canvas.head") is none
  })
}

test "a file that is named like an option doesn't repeat it" with scenarios {
  with_page(() => {
    write_file("--erase", "#")
    expect output_of("draw grid 0 0 -- --erase") == "1 pixel changed\n"
    expect output_of("draw grid 0 0 --erase -- --erase") == "1 pixel changed\n"
  })
}

test "a wrong list of layers is a wrong command line, and a missing layer is refused"
    with scenarios {
  with_page(() => {
    command = each("page export 0 0 1 1 --format pbm --layer", "page fill 0 0 --lines")
    _ = output_of("draw rect 0 0 1 1")  // So the fill's area is empty.
    for list in ["", "1,", "1,,2", "0", "1,65536", "1,x"] {
      result = run_command("{command}={list}")
      expect result.exit_code == 2 and result.stdout == ""
    }

    expect run_command("{command} 1,3") == refusal("the page's last layer is 2")
    expect run_command("page fill 0 0 --layer 1,2").exit_code == 2
    expect run_command("page draw rect 0 0 1 1 --layer 1,2").exit_code == 2
  })
}

test "a layer may be repeated inside one list" with scenarios {
  with_machine(() => {
    expect output_of("new 12 1 --layers 3") == ""
    expect output_of("draw rect 4 0 1 1") == "1 pixel changed\n"
    expect output_of("fill 0 0 --layer 2 --lines 1,3,1") == "4 pixels changed\n"
    expect output_of("export 0 0 12 1 --layer 2,1,2") == "#####.......\n"
  })
}

test "a command that doesn't suit the page is refused" with scenarios {
  with_page(() => {
    outside = refusal("that goes outside the page, which is 600 x 300")
    expect run_command("page draw rect 599 0 2 1") == outside
    expect run_command("page export 0 299 1 2") == outside
    expect run_command("page draw rect 0 0 1 1 --layer 3") == refusal("the page's last layer is 2")
    expect run_command("page new 5 5") == refusal("there is already a page in page")
    expect run_command("other info") == refusal("there is no page in other")
    expect run_command("page draw rect -1 0 1 1").exit_code == 2
    expect run_command("other new 0 5").exit_code == 2
    expect output_of("info").contains("steps: 0")
  })
}
