// How the bytes of --memory are shared out. A command gives them all to the page's canvas, unless
// it's a fill.

// Each of a fill's two canvases divides its share further, with `of_canvas`.
pub data FillShares { page: Size, marks: Size, work_list: Size }

// These are the sizes of a canvas's two caches.
pub data CanvasShares { tiles: Size, blocks: Size }

pub fn of_fill(memory: Size, has_marks: Bool) -> FillShares {
  // The two canvases fit in `memory`, and the work list's small share comes on top.
  claim of_canvas(result.page).peak() + of_canvas(result.marks).peak() <= memory
  claim result.work_list * 128 <= memory

  marks = if has_marks { memory / 4 } else { 0 }
  FillShares { page: memory - marks, marks, work_list: memory / 128 }
}

pub fn of_canvas(memory: Size) -> CanvasShares {
  claim result.tiles * 8 <= memory * 5 and result.blocks * 8 <= memory
  claim result.peak() <= memory

  CanvasShares { tiles: memory * 5 / 8, blocks: memory / 8 }
}

// The blocks count three times, since saving them takes up to twice their size again.
spec fn CanvasShares.peak(self) -> Int { @tiles + 3 * @blocks }
