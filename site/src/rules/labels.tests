test "a label takes the lowest free number, and a thirteenth is refused" {
  var labels = Labels()
  for vessel in 100..112 { expect labels.add(vessel) }
  expect not labels.add(7)

  labels.rename(6, "Hilar")
  for number in [Number(9), 2] { labels.remove(number) }
  expect not labels.add(100) and labels.add(7)
  expect labels.all.map(label => label.number) == [1, 2, 3, 4, 5, 6, 7, 8, 10, 11, 12]
  expect labels.all[1] == Label { number: 2, vessel: 7, name: "Territory 2" }
  expect labels.all[5] == Label { number: 6, vessel: 105, name: "Hilar" }
}

expect name_from(`  R2 <upper> & "pôle" 1p `) == `R2 <upper> & "pôle" 1p`
expect name_from("") is none and name_from(" \u{a0}\t\u{3000}") is none
expect name_from("a\tb\u{1}c") == "a b c"

test "a name is cut to 40 characters, however many bytes each takes" {
  letter = each("a", "ô", "o\u{302}", "腎", "👩‍⚕️")
  expect name_from("  " + letter.repeat(each(40, 41, 45))) == letter.repeat(40)
  expect name_from(letter.repeat(39) + " b") == letter.repeat(39)
}

test "a name that's set again stays as it is" (typed: Text) {
  if name_from(typed) is some(name) { expect name_from(name) == name }
}
