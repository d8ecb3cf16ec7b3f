// A whole backup that is restored while a command waits or runs.
import io
import sim
import server/scenarios { CommandResult, main_host, run_command, write_file }
import ../store { Store }
import ../main { PageFile, copy_page, output_of, page_files, start_waiting, top_row, with_page }

// The ways to restore "backup" as "page". Each leaves the page that it replaces in "aside".
type Restore = move_folder | move_files | delete_and_copy | copy_over

fn move(from: Path, to: Path) {
  main_host().run_function(() => { expect io.rename(from, to) succeeds })
}

fn Restore.run(self) {
  match self {
    :move_folder => {
      move("page", "aside")
      move("backup", "page")
    }
    :move_files => for file in PageFile.all {
      write_file("aside/canvas.{file.name}", "")
      move("page/canvas.{file.name}", "aside/canvas.{file.name}")
      move("backup/canvas.{file.name}", "page/canvas.{file.name}")
    }
    :delete_and_copy => {
      copy_page("page", "aside")
      main_host().run_function(() => { expect io.remove_tree("page") succeeds })
      copy_page("backup", "page")
    }
    :copy_over => {
      copy_page("page", "aside")
      copy_page("backup", "page")
    }
  }
}

// The backup has one step, and the page has either just that or one more.
fn with_backup(scene: fn()) {
  with_page(() => {
    _ = output_of("draw rect 0 0 3 1")
    copy_page("page", "backup")
    if each(false, true) { _ = output_of("draw rect 11 0 1 1") }
    scene()
  })
}

// `row` is the top row that the command leaves on the backup.
table Waiter | arguments: Str      | row: Str {
  draw       | "draw rect 5 0 2 1" | "###..##.....\n"
  fill       | "fill 9 9"          | "############\n"
  undo       | "undo"              | "............\n"
  export     | "export 0 0 12 1"   | "###.........\n"
}

test "a command that waits during a restore runs on the restored page, or changes nothing"
    with scenarios {
  with_backup(() => {
    (command, restore) = (each(Waiter.all), each(Restore.all))
    (replaced, restored) = (page_files(), page_files("backup"))
    process = main_host().run_function(() => {
      _change = Store.open_to_edit("page") catch _ { panic("the page opens") }
      waiting = start_waiting(command.arguments)
      restore.run()
      waiting
    })

    exit_code = process.wait_for_exit(1m)
    expect page_files("aside") == replaced
    if restore == :copy_over {
      expect exit_code == 0 and top_row() == command.row
      if command == :export { expect process.stdout() == command.row }
    } else {
      expect exit_code == 3 and process.stdout() == "" and page_files() == restored
      expect process.stderr()
        == "canvas: \"page/canvas.head\" was replaced or removed while this command was waiting\n"
    }
  })
}

test "whenever a backup is moved into place, a draw is whole on one copy or made on neither"
    with scenarios {
  with_backup(() => {
    restore = each(Restore.move_folder, Restore.move_files)
    before = [page_files(), page_files("backup")]
    operation = each(1..=60)
    (result, some(_)) = sim.pause_at_file_operation(
      operation,
      1m,
      () => run_command("page draw rect 5 0 2 1"),
      _ => restore.run(),
    ) else return

    expect operation < 60  // So no operation was left out.
    var changed = 0
    for at, folder in ["aside", "page"] {
      if page_files(folder) == before[at] { continue }
      expect run_command("{folder} export 0 0 8 1") == CommandResult { stdout: "###..##.\n" }
      changed += 1
    }

    expect (result.exit_code, changed) is (0, 1) | (3, 0)
  })
}
