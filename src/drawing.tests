import ./notation { pan, scale }
import ./reading { Seen, scales_in }

expect row_sizes.sum() == pans.max_pieces

test "everything has a picture" {
  expect artwork.text().contains("id=\"{each(Thing.all).name}\"")
}

test "a level scale shows all that's on it, however full" {
  drawn = scale("{each(1..=10)} apple + pear + {each(1, 99)} = 12 strawberry")
  expect scales_in(level_scale(drawn).text())
    == [Seen { left: drawn.left, right: drawn.right, lean: 0 }]
}

test "the question's scale leans toward its loaded pan" {
  [seen] = scales_in(question_scale(pan("pear")).text()) else panic("not one scale")
  expect seen.left == pan("pear") and seen.right.is_empty() and seen.lean > 0
}
