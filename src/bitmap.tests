fn patch_between(x0: Offset, y0: Offset, x1: Offset, y1: Offset) -> Patch {
  Patch { left: min(x0, x1), top: min(y0, y1), right: max(x0, x1) + 1, bottom: max(y0, y1) + 1 }
}

test "a patch sets its own pixels and no others" (x0: Offset, y0: Offset, x1: Offset, y1: Offset) {
  patch = patch_between(x0, y0, x1, y1)
  var expected = Bitmap.empty()
  for y in patch.top..patch.bottom {
    for x in patch.left..patch.right { expected.add(x, y) }
  }

  expect Bitmap.of(patch) == expected
  expect expected.count() == (patch.right - patch.left) * (patch.bottom - patch.top)
  expect expected.has(x0, y1) and not expected.is_empty()
}

test "painting counts only the pixels that change" {
  var bitmap = Bitmap.of(patch_between(60, 0, 69, 9))
  mask = Bitmap.of(patch_between(65, 5, 74, 14))
  expect bitmap.paint(mask, :ink) == 75
  expect bitmap.paint(mask, :ink) == 0
  expect bitmap.paint(mask, :paper) == 100
  expect bitmap.count() == 75 and bitmap.has(64, 5) and not bitmap.has(65, 5)
}
