// An undo of several steps.
import server/scenarios { run_command }
import ../main { output_of, page_files, refusal, with_drawing, with_machine }

test "steps of different kinds and layers are taken back at once" with scenarios {
  with_machine(() => {
    expect output_of("new 300 300 --layers 2") == ""
    expect output_of("draw rect 254 254 4 3") == "12 pixels changed\n"
    before = page_files()
    expect output_of("draw line 254 254 257 257 --erase") == "3 pixels changed\n"
    expect output_of("draw rect 0 0 1 1 --erase") == "0 pixels changed\n"
    expect output_of("fill 0 0 --layer 2 --lines 1") == "89990 pixels changed\n"
    expect output_of("undo --steps 2") == "undone, 1 step left\n"
    expect run_command("page undo --steps 2") == refusal("there is only 1 step to undo")
    expect output_of("export 253 253 6 5 --layer 1,2") == "......\n.####.\n.####.\n.####.\n......\n"
    expect page_files() == before
  })
}

test "an undo may take back all the steps, but no more" with scenarios {
  with_drawing(() => {
    before = page_files()
    for count in ["4", "2147483647"] {
      expect run_command("page undo --steps {count}") == refusal("there are only 3 steps to undo")
    }

    for count in ["0", "-1", "2147483648", "1.5", "1,2", "x", ""] {
      result = run_command("page undo --steps={count}")
      expect result.exit_code == 2 and result.stdout == ""
    }

    expect page_files() == before
    expect output_of("undo --steps 3") == "undone, 0 steps left\n"
    expect output_of("info").contains("steps: 0\ntiles: 12 blank")
    expect run_command("page undo --steps 3") == refusal("there is nothing to undo")
  })
}
