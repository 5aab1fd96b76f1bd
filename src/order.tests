import ./helpers { selected }

expect keys_of("-wrist,id,wrist")
  == [Key { field: :wrist, is_descending: true }, Key { field: :id, is_descending: false }]

test "ties go by rising id, whichever way the sort runs" {
  keys = keys_of(each("", "wrist", "-wrist", "-length_mm,fixture"))
  expect verify(keys, [selected(1, :flip), selected(2, :flip)]) succeeds
  expect verify(keys, [selected(2, :flip), selected(1, :flip)]) fails error.Error {
    status: 500,
    ..,
  }
}

test "an earlier key counts before a later one" {
  seams = [selected(3, :flip, 200), selected(2, :flip, 100), selected(1, :no_flip, 900)]
  expect verify(keys_of(each("wrist,-safe_height_mm", "-id")), seams) succeeds
  wrong = each("-safe_height_mm,wrist", "wrist,safe_height_mm", "-wrist", "wrist")
  expect verify(keys_of(wrong), seams) fails error.Error { status: 500, .. }
}

// A wrong join would give a seam once for each fixture, and those rows needn't tie.
test "a repeated seam is refused, even if the rows are in order" {
  seams = [selected(1, :flip, 100), selected(2, :flip, 100), selected(1, :flip, 200)]
  expect verify(keys_of("safe_height_mm"), seams[..each(0..=2)]) succeeds
  expect verify(keys_of("safe_height_mm"), seams) fails error.Error { status: 500, .. }
}
