// Shares the parts of a key, or a worksheet's riddles, among sheets of paper. Lengths are in the
// pictures' own units.

// Whom a sheet is for. On A4, a taller one would be shrunk until its pieces were too close for
// them.
pub table Reader | width: Int | max_height: Int {
  teacher        | 1620       | 2462
  pupil          | 1100       | 1704
}

// A sheet is fitted to 190 by 277 mm. A pan's pieces are at least 40 apart, and the smallest
// lettering, on the weights, is 19. A point is 25.4/72 mm.
spec fn is_legible(reader: Reader, height: Int) -> Bool {
  is_large_enough(reader, reader.width, 190) and is_large_enough(reader, height, 277)
}

spec fn is_large_enough(reader: Reader, length: Int, millimeters: Int) -> Bool {
  (tenths_apart, points) = match reader {
    :teacher => (45, 6)
    :pupil => (65, 8)
  }

  40 * millimeters * 10 >= tenths_apart * length and 19 * millimeters * 720 >= points * 254 * length
}

// A sheet holds the parts from `first` up to, but not including, `end`.
pub data Sheet { first: Size, end: Size }

spec fn is_filled(sheet: Sheet, reader: Reader, heights: [Size], frame: Size) -> Bool {
  sheet.first < sheet.end <= heights.size
    and is_legible(reader, frame + heights[sheet.first..sheet.end].sum())
    and (sheet.end == heights.size
      or not is_legible(reader, frame + heights[sheet.first..sheet.end + 1].sum()))
}

fn fill(reader: Reader, heights: [Size], frame: Size, first: Size) -> Sheet {
  require first < heights.size, frame + heights[first] <= reader.max_height
  claim result.first == first and is_filled(result, reader, heights, frame)

  var end = first + 1, height = frame + heights[first]
  while end < heights.size and height + heights[end] <= reader.max_height {
    height += heights[end]
    end += 1
  }

  Sheet { first, end }
}

// `heights` has one for each part, and `frame` is what a sheet's heading and margins take.
pub fn divide(reader: Reader, heights: [Size], frame: Size) -> List<Sheet> {
  // Each part is on one sheet, in order.
  claim every index, sheet in result {
    sheet.first == if index == 0 { 0 } else { result[index - 1].end }
  }

  claim (result.last()?.end else 0) == heights.size

  // Every sheet can be read, and none could have taken the next part as well.
  claim every sheet in result { is_filled(sheet, reader, heights, frame) }

  var sheets = List<Sheet>(), done: Size = 0
  while done < heights.size {
    sheet = fill(reader, heights, frame, done)
    sheets.push(sheet)
    done = sheet.end
  }

  sheets
}
