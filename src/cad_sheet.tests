import random { Rng }
import ./helpers { cad_header }

const row: Str = "W1,mig,flip,1,2,3,4,5,6,7,8"

// A sheet's problems in short, such as "3:wrist 5:", for a fixture whose safe height is 100 mm.
fn faults(sheet: [u8]) -> Text {
  _ = read(sheet, "F12", 100) catch e {
    expect e.problems.all(problem => not problem.error.is_empty())
    return e.problems.map(problem => "{problem.line}:{problem.column}").join(" ")
  }

  ""
}

fn rows(count: Int) -> Text { List.filled_by(count, n => "{n}{row}\n").join("") }

test "each column goes to its own field, however the sheet is laid out" {
  (start, end) = (each("", "\u{feff}", "\u{feff}\r\n\n"), each("\n", "\r\n", "\n\r\n"))
  sheet = each(
    "{cad_header}{end}{row}",
    "note,fixture,{cad_header},note,{end}\"a,{end}\"\"b\"\"\",\"F12\",{row},\0,{end}",
    "{cad_header.split(',').list().reversed().join(",")}{end}8,7,6,5,4,3,2,1,flip,mig,W1{end}",
  )

  entry = Entry {
    fixture: "F12",
    label: "W1",
    process: "mig",
    wrist: :flip,
    start_x_mm: 1,
    start_y_mm: 2,
    start_z_mm: 3,
    end_x_mm: 4,
    end_y_mm: 5,
    end_z_mm: 6,
    travel_angle_deg: 7,
    work_angle_deg: 8,
  }

  expect read(start + sheet, "F12", 100) == [entry]
}

test "each bad cell is reported once, from left to right" {
  expect faults("{cad_header}\n,=1,Flip,x,,100,1e7, 5,1e7,361,-361")
    == cad_header.split(',').map(column => "2:{column}").join(" ")
  expect faults(
    "work_angle_deg,fixture,{cad_header.trim_suffix(",work_angle_deg")}\n"
      + "400,f12,W1,mig,flop,1,2,3,4,5,6,7\n8,,W2,mig,flip,1,2,3,4,5,6,7"
  ) == "2:work_angle_deg 2:fixture 2:wrist 3:fixture"
}

test "a bad value's problem gives the rule for its kind" {
  bad = "{cad_header}\nW1,=1,up,1e7,2,3,4,5,6,361,8"
  _ = read(bad, "F12", 100) catch e {
    expect e.problems.map(problem => problem.error) == [
      "must be 1 to 100 printable characters, begin with a letter or a digit, and not end with a space",
      "must be flip or no_flip",
      "must be from -1000000 to 1000000",
      "must be from -360 to 360",
    ]

    return
  }

  panic("it was read")
}

test "limits apply to the rounded numbers" {
  (far, high, turn) = ("1000000.0004", "99.9994", "360.0004")
  within = "W1,mig,flip,{far},-{far},{high},-{far},{far},{high},{turn},-{turn}"
  expect faults("{cad_header}\n{within}") == ""
  expect faults("{cad_header}\n{within.replace("4", "5")}")
    == cad_header.split(',').list()[3..].map(column => "2:{column}").join(" ")
}

// A row's height is missing, or is so many ten-thousandths from the fixture's 100 mm.
type Offset = Int where -12 <= it <= 12

test "a row is refused exactly when it gives another safe height" (
  first: Offset?,
  rest: List<Offset?>,
) {
  var sheet = "safe_height_mm,{cad_header}\n", wrong = List<Text>()
  for at, offset in [first] + rest {
    sheet.add("{offset.map(by => "{1_000_000 + by}e-4") else ""},{at}{row}\n")
    if offset is some(by) and not (-5 <= by < 5) { wrong.push("{at + 2}:safe_height_mm") }
  }

  expect faults(sheet) == wrong.first_items(100).join(" ")
}

test "a safe height has to be a number, in just one column" {
  cell = each(" ", " 100", "100 mm", "null", "-100", "0", "1e30")
  expect faults("{cad_header},safe_height_mm\n{row},{cell}") == "2:safe_height_mm"
  expect faults("safe_height_mm,{cad_header},safe_height_mm\n100,{row},100") == "1:safe_height_mm"
}

test "a repeated label is blamed on its later rows, even if the first has other problems" {
  expect faults("{cad_header}\n{row.replace("flip", "up")}\n{row}\nw{row}\n{row}")
    == "2:wrist 3:label 5:label"
}

test "the header's problems are on its line" {
  expect faults(each("", "\u{feff}", "\n\n", cad_header, "{cad_header}\r\n\r\n")) == "1:"
  expect faults("\n\n{cad_header}\n") == "3:"
  expect faults("\n{cad_header.replace("wrist", "wrists")}\n{row}") == "2:wrist"
  expect faults("fixture,wrist,{cad_header.replace("label", "wrist")},fixture\n")
    == "1:wrist 1:fixture 1:label"
}

// Puts any of a name's letters in upper case, and any spaces around it.
fn respelt(edit rng: Rng, name: Str) -> Text {
  spaces: List<Str> = ["", "", " ", "   ", "\t", "\u{a0}"]
  var text = copy spaces[rng.below(spaces.size)]
  for letter in name.chars {
    text.add(if rng.below(2) == 0 { "{letter}" } else { "{letter}".upper_ascii() })
  }

  text + spaces[rng.below(spaces.size)]
}

const all_names: List<Str> = ["fixture", "safe_height_mm"] + cad_header.split(',').list()

test "every column is read whatever its name's case and spaces, and its cells as written" (
  seed: u32,
) {
  var rng = random.new(seed)
  header = all_names.map(name => respelt(edit rng, name)).join(",")
  expect read("{header}\nF12,100,{row}", "F12", 100) == read("{cad_header}\n{row}", "F12", 100)
  expect faults("{header}\nf12,500,W1 , mig,Flip,1 ,2 ,3 ,4 ,5 ,6 ,7 ,8 ")
    == all_names.map(name => "2:{name}").join(" ")

  for name in all_names {
    expect faults("{header},{respelt(edit rng, name)}\nF12,100,{row},") == "1:{name}"
  }
}

test "a header with step and action has just that problem, and either alone is ignored" (
  seed: u32,
) {
  var rng = random.new(seed)
  (step, action) = (respelt(edit rng, "step"), respelt(edit rng, "action"))
  for name in [step, action] { expect faults("{name},{cad_header},{name}\n1,{row},x") == "" }

  // Any of the other columns may be missing or repeated.
  var names = List.filled_by(rng.below(30), _ => copy all_names[rng.below(all_names.size)])
  names += [step, action]
  rng.shuffle(edit names)
  expect faults("\n{names.join(",")}\n{row}") == "2:"
}

test "other names are ignored, even if they're alike or repeated" {
  expect faults("{cad_header},note, Note,fix ture,fixtures,wor\u{212a}_angle_deg\n{row},,,,,") == ""
}

test "checking goes on after a row with the wrong number of cells" {
  expect faults("{cad_header}\n{row},\nW2,mig\n \n{row.replace("mig", "")}") == "2: 3: 4: 5:process"
}

test "a problem is on the line where its row begins" {
  start = "note,{cad_header}\n\"a\n\nb\",{row.replace("mig", "")}\n\n\"c\r\nd\","
  broken = each<List<u8>>(`W"2`, `"W2"x`, "\"W2\n", "W\r2", ['W', 0xff])
  expect faults(concat([start, broken, row[2..], "\n"])) == "2:process 6:"
  expect faults("\"{cad_header}\n{row}") == "1:"
}

test "only the first 100 problems are reported" {
  found = faults("{cad_header}\n" + rows(50).replace("mig,flip,1", ",,"))
  expect found.split(' ').count() == 100 and found.ends_with("34:start_x_mm 35:process")
}

test "a sheet can have 10,000 rows, and blank lines don't count" {
  expect read("{cad_header}\n\n{rows(10_000)}\n", "F12", 100).size == 10_000
  expect faults("{cad_header}\n{rows(10_001)}") == "10002:"
}

test "any bytes give rows or problems" (damage: List<u8>, at: u8) {
  sheet = "{cad_header}\n{rows(6)}".bytes
  _ = faults(concat([sheet[..at], damage, sheet[at..]]))
}
