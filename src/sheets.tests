fn ends(heights: [Size], reader: Reader = :teacher) -> List<Size> {
  divide(reader, heights, 100).map(sheet => sheet.end)
}

test "a new sheet begins only when the next part won't fit" {
  expect ends([1000, 1362]) == [2]
  expect ends([1000, 1363]) == [1, 2]
  expect ends([2362, 1, 2000, 361, 1]) == [1, 4, 5]
}

test "a small part doesn't move up past one that didn't fit" {
  expect ends([2000, 2000, 300]) == [1, 3]
}

test "a pupil's sheet holds less, since it has to print larger" {
  expect ends([1000, 604], :pupil) == [2]
  expect ends([1000, 605], :pupil) == [1, 2]
}
