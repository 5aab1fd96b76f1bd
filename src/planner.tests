import ./helpers { selected }

fn outline(seams: [Selected], retract_height_mm: Coordinate? = none) -> Text {
  words = plan(seams, retract_height_mm).map(step => match step {
    :weld(seam) => "{seam.id}"
    :retract(retract) => "{retract.wrist.name}@{retract.safe_height_mm}"
  })

  words.join(" ")
}

expect outline([]) == ""
expect outline([selected(7, each(Wrist.all))]) == "7"
expect outline([selected(2, :flip), selected(1, :flip)]) == "2 1"

test "each change of wrist gets one retract" {
  seams = [selected(1, :no_flip), selected(2, :flip), selected(3, :flip), selected(4, :no_flip)]
  expect outline(seams) == "1 flip@300.000 2 3 no_flip@300.000 4"
}

test "a retract clears the tallest fixture, even one that's welded later" {
  seams = [selected(1, :no_flip, 100), selected(2, :flip, 200), selected(3, :flip, 900)]
  expect outline(seams) == "1 flip@900.000 2 3"
}

test "a safe height may be below the cell's origin" {
  expect outline([selected(1, :flip, -20), selected(2, :no_flip, -10)]) == "1 no_flip@-10.000 2"
}

test "a retract goes to the height that's asked for, unless a fixture needs a higher one" {
  seams = [selected(1, :no_flip, 100), selected(2, :flip, 200), selected(3, :flip, 900)]
  expect outline(seams, 900.001) == "1 flip@900.001 2 3"
  expect outline(seams, each<Coordinate>(900, 899.999, 150, 0, -1_000_000)) == "1 flip@900.000 2 3"
  expect outline([selected(1, :flip, -20), selected(2, :no_flip, -10)], 0) == "1 no_flip@0.000 2"
}
