// A short way for tests to write pans and scales, as in "2 apple + pear = 15".
import ./boards { Board, Scale }
import ./pans { Pan, Thing }

pub fn pan(text: Str) -> Pan {
  var counts = [0; pans.kind_count]
  for term in text.split_text(" + ") {
    (count, name) = match term.cut(' ') {
      (number, some(name)) => (number, name)
      (word, none) => if word.to_int() is none { ("1", word) } else { (word, "unit") }
    }

    thing = Thing.from_name(name) else panic("no such thing")
    counts[Int(thing)] += count.to_int() else panic("not a count")
  }

  Pan.of(counts) else panic("too much for a pan")
}

pub fn scale(text: Str) -> Scale {
  (left, some(right)) = text.cut_text(" = ") else panic("a scale needs two pans")
  Scale { left: pan(left), right: pan(right) }
}

// The scales are separated by commas.
pub fn board(scales: Str, asked: Str, measure: Thing = :unit) -> Board {
  Board { scales: scales.split_text(", ").map(text => scale(text)), asked: pan(asked), measure }
}
