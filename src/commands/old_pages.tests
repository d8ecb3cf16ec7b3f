// Pages that the first release wrote.
import server/scenarios { check_all_or_nothing, write_file }
import ../main {
  PageFile, expect_all_refused, not_together, not_together_or_damaged, output_of, reads, top_row,
  with_machine,
}

// The first release wrote these pages of 600 by 600. The drawn one has the steps
// `draw rect 1 0 3 1` and `draw rect 6 0 4 1`. So has the killed one, in which `fill 0 0` was then
// killed.
const old_pages = embed "../old_pages/"

type OldPage = blank | drawn | killed

fn with_old_page(page: OldPage, scene: fn()) {
  with_machine(() => {
    for (path, contents) in old_pages {
      if path.strip_prefix("{page.name}/") is some(name) { write_file("page/{name}", contents) }
    }

    scene()
  })
}

test "a page of the first release opens, recovers, changes and undoes" with scenarios {
  page = each(OldPage.all)
  with_old_page(page, () => {
    if each(false, true) {
      _ = output_of("--memory 0 fill 0 0")
      _ = output_of("draw line 0 0 599 599 --erase")
      expect top_row() == ".###########\n"
      for _ in 0..2 { _ = output_of("undo") }
    }

    if page != :blank {
      expect top_row() == ".###..####..\n"
      expect output_of("undo") == "undone, 1 step left\n"
      expect top_row() == ".###........\n"
      expect output_of("undo") == "undone, 0 steps left\n"
    }

    expect top_row() == "............\n"
  })
}

test "one undo takes back steps of both this release and the first" with scenarios {
  with_old_page(each(OldPage.drawn, OldPage.killed), () => {
    _ = output_of("--memory 0 fill 0 0")
    _ = output_of("draw line 0 0 599 599 --erase")
    (count, left, row) = each(
      (2, "2 steps", ".###..####.."),
      (3, "1 step", ".###........"),
      (4, "0 steps", "............"),
    )

    expect output_of("undo --steps {count}") == "undone, {left} left\n"
    expect top_row() == "{row}\n"
    _ = output_of("draw rect 0 0 12 1")
    expect output_of("undo --steps {5 - count}") == "undone, 0 steps left\n"
    expect top_row() == "............\n"
  })
}

test "whatever fails, an old page gets or loses its label with the whole step" with scenarios {
  set_time_limit(120s)
  page = each(OldPage.blank, OldPage.drawn)
  with_old_page(page, () => {
    is_undo = each(false, true)
    if is_undo { _ = output_of("fill 0 0") }
    command = if is_undo { "page undo" } else { "page fill 0 0" }

    // A second undo of the only step is refused, so it leaves any spare history to the next step.
    ignored_files: List<Text> = if is_undo and page == :blank {
      ["page/canvas.history"]
    } else {
      []
    }

    check_all_or_nothing(
      command,
      reads: ["page export 0 0 12 1", "page info"],
      ignored_files: ignored_files,
    )
  })
}

test "an old page's files from before and after its next step don't go together" with scenarios {
  with_old_page(each(OldPage.blank, OldPage.drawn), () => {
    file = each(PageFile.head, PageFile.tiles)
    earlier = file.contents()
    _ = output_of("fill 0 0")
    file.put_back(earlier)
    expect_all_refused(if file == :head { not_together } else { not_together_or_damaged })
  })
}
