// Several commands at once, and which of them waits for which.
import file_details
import io
import sim
import server/scenarios { HostProcess, check_concurrent, main_host, start_command, write_file }
import ../main {
  during_export, output_of, reads, start_waiting, top_row, with_drawing, with_machine, with_page,
}

// Commands act as if in turn.

table Concurrent | arguments: Str {
  fill           | "page fill 0 0"
  draw           | "page draw rect 300 0 1 300"
  undo           | "page undo"
  undo_two       | "page undo --steps 2"
  export         | "page export 290 250 20 20"
}

test "two commands at once act as if one ran after the other" (
  first: Concurrent,
  second: Concurrent,
) with scenarios {
  set_time_limit(120s)
  with_drawing(() => check_concurrent(first.arguments, second.arguments, reads: reads))
}

test "two runs that make the same page at once leave one whole page" with scenarios {
  with_machine(() => {
    check_concurrent("page new 600 300", "page new 5 5", reads: ["page info"])
  })
}

// Readers give way to earlier changes.

test "a reader lets all the changes that are waiting go first" with scenarios {
  with_page(() => {
    _ = output_of("draw rect 0 0 3 1")
    arguments = each("export 0 0 12 1", "info")
    (changes, reader) = during_export(() => {
      var waiting: List<HostProcess> = [
        start_waiting(each("draw rect 5 0 2 1", "fill 9 9", "undo")),
      ]
      for x in 0..each(0, 2) { waiting.push(start_waiting("draw rect {x + 9} 0 1 1")) }
      (waiting, start_waiting(arguments, each(10ms, 4500ms)))
    })

    for change in changes { expect change.wait_for_exit(500ms) == 0 }
    expect reader.wait_for_exit(100ms) == 0 and reader.stdout() == output_of(arguments)
  })
}

test "readers go ahead side by side if a change hasn't begun after 5 seconds" with scenarios {
  with_page(() => {
    change = during_export(() => {
      waiting = start_waiting("draw rect 0 0 2 1", each(100ms, 6s))
      readers = List.filled_by(3, _ => start_command("page export 0 0 3 1"))
      expect readers[0].wait_for_exit(4990ms) is none
      for reader in readers {
        expect reader.wait_for_exit(50ms) == 0 and reader.stdout() == "...\n"
      }

      waiting
    })

    expect change.wait_for_exit(500ms) == 0 and top_row() == "##..........\n"
  })
}

test "a reader doesn't wait for a change that came after it" with scenarios {
  with_page(() => during_export(() => {
    earlier = List.filled_by(each(1..=3), _ => start_waiting("draw rect 0 0 2 1"))
    reader = start_waiting("export 0 0 3 1")
    later = start_waiting("fill 0 0")
    for change in reverse earlier {
      expect reader.wait_for_exit(100ms) is none
      change.signal(:kill)
    }

    expect reader.wait_for_exit(50ms) == 0
    later.signal(:kill)
  }))
}

test "a change that is killed while it waits holds up no reader" with scenarios {
  with_page(() => during_export(() => {
    change = start_waiting("draw rect 0 0 2 1")
    reader = start_waiting("export 0 0 3 1")
    change.signal(:kill)
    expect reader.wait_for_exit(50ms) == 0 and reader.stdout() == "...\n"
  }))
}

// A command that is refused doesn't wait needlessly.

type PageState = free | busy | damaged | absent

fn expect_refused_at_once(arguments: Str, file: Str, reason: Str) {
  process = start_command(arguments)
  expect process.wait_for_exit(100ms) == 3 and process.stdout() == ""
  expect process.stderr().starts_with("canvas: \"{file}\": ") and process.stderr().contains(reason)
}

test "a grid or a tone that is no ordinary file is refused at once, whatever the page's state"
    with scenarios {
  with_page(() => {
    write_file("art/dots.txt", "#.\n")
    main_host().run_function(() => { expect file_details.make_pipe("pipe", 0o600) succeeds })
    state = each(PageState.all)
    if state == :damaged { write_file("page/canvas.head", "") }
    page = if state == :absent { "nowhere" } else { "page" }
    (file, reason) = each(("art", "a folder"), ("missing", "no such file"), ("pipe", "a pipe"))
    arguments = "{page} {each("draw grid 0 0", "fill 0 0 --tone")} {file}"

    if state == :busy {
      during_export(() => expect_refused_at_once(arguments, file, reason))
    } else {
      expect_refused_at_once(arguments, file, reason)
    }
  })
}

fn head_stat() -> io.Stat? {
  main_host().run_function(() => io.stat("page/canvas.head") catch _ { panic("the disk works") })
}

// Takes the page as an export does, if it's free.
fn try_to_lock() -> io.File? {
  main_host().run_function(() => {
    file = io.open("page/canvas.head") catch _ { panic("the page has a head") }
    file.lock(wait: 0s, shared: true) catch _ { return none }
    some(file)
  })
}

test "a change that has had its turn and failed doesn't wait for a later export" with scenarios {
  with_page(() => {
    untouched = head_stat()
    operation = each(1..=60)
    (exit_code, lock) = sim.pause_at_file_operation(
      operation,
      1m,
      () => start_command("page draw rect 599 0 2 1").wait_for_exit(1s),
      _ => if head_stat() == untouched { none } else { try_to_lock() },
    )

    if operation == 60 { expect lock is none }  // So no operation was left out.
    expect exit_code == 1
  })
}
