// canvas PAGE COMMAND
//
// Reads the command line, runs one command on the page in the folder PAGE, and reports how it went.
import cli
import io
import system
import ./bucket { Bucket }
import ./canvas { PageCanvas }
import ./checksum { Damaged }
import ./draw { Pen }
import ./export
import ./fill
import ./geometry { Coordinate, Layer, Layout, Length, Outside, Point, Rectangle }
import ./grid_file { BadGrid }
import ./layer_list { LayerList }
import ./matching { Mismatch }
import ./page_folder { FolderProblem }
import ./restores { Overwritten, Replaced }
import ./scratch { Scratch }
import ./store { StepCount, Store }
import ./tone { BadTone, Tone }
import ./work_list { WorkList }

// Keeps a huge black-and-white drawing in the folder PAGE. Pixel 0 0 is at the top left.
data Options {
  page: cli.File,
  memory: Kibibytes = 65_536,  // how many KiB of the page to keep in memory
  command: Command,
}

type Command =
  | new(width: Length, height: Length, NewOptions)  // make a blank page
  | draw(Shape)  // paint a shape
  | fill(x: Coordinate, y: Coordinate, PenOptions, FillOptions)  // paint the area around a pixel
  | undo(UndoOptions)  // take back the last change, or several with --steps N
  // print a region
  | export(x: Coordinate, y: Coordinate, width: Length, height: Length, ExportOptions)
  | info  // print the page's size and its tiles' forms

type Shape =
  // a filled rectangle
  | rect(x: Coordinate, y: Coordinate, width: Length, height: Length, PenOptions)
  // a line that is one pixel wide
  | line(x1: Coordinate, y1: Coordinate, x2: Coordinate, y2: Coordinate, PenOptions)
  // each # in a text file of # and ., with its top left corner at X Y
  | grid(x: Coordinate, y: Coordinate, file: cli.File, PenOptions)

data NewOptions {
  layers: Layer = 1,  // how many layers it has
}

data PenOptions {
  layer: Layer = 1,  // the layer to change
  erase: Bool,       // paint with paper instead of ink
}

data FillOptions {
  lines: LayerList?,  // the layers whose ink bounds the area, such as 1,3
  tone: cli.File?,    // paint only the # of this grid, repeated over the page
}

data UndoOptions {
  steps: StepCount = 1,  // how many steps to take back
}

data ExportOptions {
  layer: LayerList = LayerList { layers: [1] },  // the layers to print together, such as 1,3
  format: export.Format = :text,                 // lines of # and ., or a binary PBM picture
}

type Kibibytes = Int where 0 <= it <= 1 << 40

Options is cli.Cli {
  page as "PAGE", memory as "--memory KIB", command as "COMMAND"
}

FillOptions is cli.Cli { lines as "--lines LIST", tone as "--tone FILE" }
ExportOptions is cli.Cli { layer as "--layer LIST", format as "--format" }

type TooFewSteps { steps: Size }

TooFewSteps is Shown {
  fn text(self) -> LogLine {
    if @steps == 0 { return "there is nothing to undo" }

    verb = if @steps == 1 { "is" } else { "are" }
    system.unquoted_line("there {verb} only {counted(@steps, "step")} to undo")
  }
}

// No command has a way to change a page's files that goes around the store's claims.
claim never uses files except [
  files.read,
  page_folder.create,
  store.try_to_recover,
  Store.open_to_edit,
  Store.open_to_read,
  Store.write,
  Store.finish_step,
  Store.go_back_to,
  Scratch.new,
  Scratch.write,
  WorkList.new,
  WorkList.push,
]

// An option that is given twice is refused. `reject_repeats` only does that for those that take a
// value, so flags such as --erase need a check of our own.
fn read_options() -> Options {
  options = cli.read<Options>("canvas", reject_repeats: true)
  reject_repeated_flags()
  options
}

fn reject_repeated_flags() {
  var seen = Set<Text>()
  for argument in Env.args() {
    if argument == "--" { break }  // Until here, only an option can begin with two dashes.
    if argument.starts_with("--") and not seen.add(argument) {
      fail cli.invalid("canvas", "{system.unquoted_line(argument)} was given twice")
    }
  }
}

fn PenOptions.pen(self) -> Pen {
  Pen { layer: @layer, color: if @erase { :paper } else { :ink } }
}

fn FillOptions.bucket(self, pen: Pen) -> Bucket {
  Bucket {
    pen,
    lines: @lines?.layers else [],
    tone: if @tone is some(file) { Tone.read(grid_file.open(file.path())) } else { none },
  }
}

fn run(folder: Path, memory: Size, command: Command) {
  // A grid or a tone is never looked at only after a wait for the page.
  claim before grid_file.open(_) { Store.open_to_edit never called }

  match command {
    :new(width, height, options) =>
      page_folder.create(folder, Layout { width, height, layers: options.layers })
    :draw(shape) => print_change(draw_shape(folder, memory, shape))
    :fill(x, y, pen_options, options) =>
      print_change(fill.run(folder, memory, options.bucket(pen_options.pen()), Point { x, y }))
    :undo(options) => print_undone(undo(folder, options.steps))
    :export(x, y, width, height, options) =>
      print_region(canvas.open_to_read(folder, memory), Rectangle { x, y, width, height }, options)
    :info => print_info(canvas.open_to_read(folder, memory))
  }
}

fn draw_shape(folder: Path, memory: Size, shape: Shape) -> Int {
  match shape {
    :rect(x, y, width, height, options) => canvas.change(folder, memory, (edit page) => {
      draw.rectangle(edit page, options.pen(), Rectangle { x, y, width, height })
    })
    :line(x1, y1, x2, y2, options) => canvas.change(folder, memory, (edit page) => {
      draw.line(edit page, options.pen(), Point { x: x1, y: y1 }, Point { x: x2, y: y2 })
    })
    :grid(x, y, file, options) => {
      grid = grid_file.open(file.path())
      canvas.change(folder, memory, (edit page) => {
        draw.grid(edit page, options.pen(), Point { x, y }, grid)
      })
    }
  }
}

// Returns how many steps are left.
fn undo(folder: Path, count: StepCount) -> Size {
  var opened = Store.open_to_edit(folder)
  if not opened.undo(count) { fail TooFewSteps { steps: opened.steps() } }
  opened.steps()
}

fn print_change(pixels: Int) { Console.print("{counted(pixels, "pixel")} changed") }

fn print_undone(steps_left: Size) { Console.print("undone, {counted(steps_left, "step")} left") }

// The number has no commas, so that scripts can read it.
fn counted(count: Int, noun: Str) -> Text {
  if count == 1 { "1 {noun}" } else { "{count} {noun}s" }
}

fn print_region(take page: PageCanvas, area: Rectangle, options: ExportOptions) {
  io.with_stdout(add => export.write(edit page, options.layer.layers, area, options.format, add))
}

fn print_info(take page: PageCanvas) {
  tiles = page.census()
  Console.print("size: {page.layout.width} x {page.layout.height}")
  Console.print("layers: {page.layout.layers}")
  Console.print("steps: {canvas.steps(page)}")
  Console.print(
    "tiles: {tiles.blank} blank, {tiles.solid} solid, {tiles.runs} run-length, {tiles.raw} raw"
  )
  Console.print("tile bytes: {tiles.bytes}")
}

// The exit codes. A wrong command line gives 2.
const refused: u8 = 1
const file_trouble: u8 = 3

fn main() -> u8 {
  options = read_options() catch e { return cli.report(e) }
  folder = options.page.path()
  run(folder, options.memory * 1024, options.command) catch e {
    return match e {
      FolderProblem(:no_page) => io.report(refused, "canvas: there is no page in {options.page}")
      FolderProblem(:has_page) =>
        io.report(refused, "canvas: there is already a page in {options.page}")
      Outside(:layers(count)) => io.report(refused, "canvas: the page's last layer is {count}")
      Outside(:page(width, height)) =>
        io.report(refused, "canvas: that goes outside the page, which is {width} x {height}")
      BadGrid(bad) =>
        io.report(refused, "canvas: line {bad.line_number} of the grid isn't all # and .")
      BadTone(_) => io.report(
        refused,
        "canvas: a tone needs 1 to {tone.max_side} rows, of one length from 1 to {tone.max_side}",
      )
      TooFewSteps(too_few) => io.report(refused, "canvas: {too_few}")
      Damaged(damage) => io.report(file_trouble, "canvas: {damage}")
      Mismatch(mismatch) => io.report(file_trouble, "canvas: {mismatch}")
      Replaced(replaced) => io.report(file_trouble, "canvas: {replaced}")
      Overwritten(overwritten) => io.report(file_trouble, "canvas: {overwritten}")
      io.Error(error) => io.report(file_trouble, "canvas: {error}")
    }
  }

  0
}
