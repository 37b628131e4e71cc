// Shares the parts of a key among sheets of paper. Lengths are in the pictures' own units.

pub const width = 1620

// On A4, a taller sheet would be shrunk until its pieces were less than 4.5 mm apart.
const max_height = 2462

// A sheet is fitted to 190 by 277 mm. A pan's pieces are at least 40 apart, and the smallest
// lettering, on the weights, is 19. A point is 25.4/72 mm.
spec fn is_legible(height: Int) -> Bool {
  is_large_enough(width, 190) and is_large_enough(height, 277)
}

spec fn is_large_enough(length: Int, millimeters: Int) -> Bool {
  40 * millimeters * 10 >= 45 * length and 19 * millimeters * 720 >= 6 * 254 * length
}

// A sheet holds the parts from `first` up to, but not including, `end`.
pub data Sheet { first: Size, end: Size }

spec fn is_filled(sheet: Sheet, heights: [Size], frame: Size) -> Bool {
  sheet.first < sheet.end <= heights.size
    and is_legible(frame + heights[sheet.first..sheet.end].sum())
    and (sheet.end == heights.size
      or not is_legible(frame + heights[sheet.first..sheet.end + 1].sum()))
}

fn fill(heights: [Size], frame: Size, first: Size) -> Sheet {
  require first < heights.size, frame + heights[first] <= max_height
  claim result.first == first and is_filled(result, heights, frame)

  var end = first + 1, height = frame + heights[first]
  while end < heights.size and height + heights[end] <= max_height {
    height += heights[end]
    end += 1
  }

  Sheet { first, end }
}

// `heights` has one for each part, and `frame` is what a sheet's heading and margins take.
pub fn divide(heights: [Size], frame: Size) -> List<Sheet> {
  // Each part is on one sheet, in order.
  claim every index, sheet in result {
    sheet.first == if index == 0 { 0 } else { result[index - 1].end }
  }

  claim (result.last()?.end else 0) == heights.size

  // Every sheet can be read, and none could have taken the next part as well.
  claim every sheet in result { is_filled(sheet, heights, frame) }

  var sheets = List<Sheet>(), done: Size = 0
  while done < heights.size {
    sheet = fill(heights, frame, done)
    sheets.push(sheet)
    done = sheet.end
  }

  sheets
}
