import system { FakeDisk }
import ./checksum { Damaged }
import ./store { first_step, layout, saved }

with Fs, Disk, FileInfo, FileControl = FakeDisk.new()

test "a page is never made over another, even one that has lost its head" {
  expect saved() fails FolderProblem.no_page
  create("blank", layout)
  expect create("blank", layout) fails FolderProblem.has_page
  first_step()
  io.remove("page/canvas.head")
  expect create("page", layout) fails FolderProblem.has_page
}

test "a blank page whose head is cut to nothing is damaged, and not absent" {
  create("page", layout)
  io.open_to_write("page/canvas.head").resize(0)
  expect saved() fails Damaged { file: "page/canvas.head" }
}
