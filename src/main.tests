// The helpers of the tests in commands/, which run the real main on a simulated machine.
import server/scenarios {
  CommandResult, HostProcess, main_host, read_file_bytes, run_command, start_command, write_file,
}

// Runs a test's commands on a machine that has no files.
pub fn with_machine(scene: fn()) { scenarios.run(main, autostart: false, scene) }

// Runs a command on the page, expects it to succeed, and returns what it printed.
pub fn output_of(arguments: Str) -> Text {
  result = run_command("page {arguments}")
  expect result.exit_code == 0 and result.stderr == ""
  result.stdout
}

pub fn top_row() -> Text { output_of("export 0 0 12 1") }

pub fn refusal(message: Str) -> CommandResult {
  CommandResult { exit_code: 1, stderr: "canvas: {message}\n" }
}

// Runs a test's commands on a machine that has a blank page of two layers, with 3 by 2 tiles each.
pub fn with_page(scene: fn()) {
  with_machine(() => {
    expect run_command("page new 600 300 --layers 2") == CommandResult {}
    scene()
  })
}

// The page has tiles of all four forms, and three steps to undo.
pub fn with_drawing(scene: fn()) {
  with_page(() => {
    write_file("tone", "{"#.".repeat(120)}\n".repeat(40))
    _ = output_of("draw grid 2 210 tone")
    _ = output_of("draw line 0 299 599 240")
    _ = output_of("draw rect 0 0 256 256 --layer 2")
    scene()
  })
}

// These print what the page holds. The first is the one that has to reverse an unfinished step.
pub const reads: List<Text> = ["page export 0 200 600 100", "page info"]

pub type PageFile = head | history | tiles

pub fn PageFile.path(self, folder: Str = "page") -> Text { "{folder}/canvas.{@name}" }

pub fn PageFile.contents(self, folder: Str = "page") -> List<u8> {
  read_file_bytes(@path(folder)) else panic("the page has this file")
}

pub fn PageFile.put_back(self, contents: [u8]) { write_file(@path(), contents) }

// Returns the bytes of each file, or none for one that is missing.
pub fn page_files(folder: Str = "page") -> List<List<u8>?> {
  PageFile.all.map(file => read_file_bytes(file.path(folder)))
}

pub fn copy_page(from: Str, to: Str) {
  for file in PageFile.all { write_file(file.path(to), file.contents(from)) }
}

pub const not_together = `"page/canvas.head" and "page/canvas.tiles" don't belong together`
pub const not_together_or_damaged = "{not_together}, or \"page/canvas.tiles\" is damaged"

pub fn expect_all_refused(message: Str) {
  before = page_files()
  for arguments in ["info", "export 0 0 12 1", "undo", "fill 0 0", "draw rect 0 0 1 1"] {
    expect run_command("page {arguments}")
      == CommandResult { exit_code: 3, stderr: "canvas: {message}\n" }
    expect page_files() == before
  }
}

// Keeps the page open meanwhile, as an export does whose output nobody reads.
pub fn during_export<T>(scene: fn() -> T) -> T {
  main_host().run_function(() => {
    _reader = Store.open_to_read("page") catch _ { panic("the page opens") }
    scene()
  })
}

// Starts a command, and expects it to be waiting still after this time.
pub fn start_waiting(arguments: Str, time: Duration = 100ms) -> HostProcess {
  process = start_command("page {arguments}")
  expect process.wait_for_exit(time) is none
  process
}
