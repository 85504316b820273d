test "the notation gives pitches in three octaves, and lengths" {
  expect parse("B,1 C2 E'12").map(note => (note.pitch, Int(note.length)))
    == [(-1, 1), (0, 2), (9, 12)]
  expect parse("").is_empty()
}

test "a misspelled note isn't read" { expect parse_note(each("H2", "C", "C0", "C,", "2")) is none }

expect spell(parse("B,1 C2 B3 C'4")) == "low B 1, C 2, B 3, high C 4"
expect parse("B,1 C1 E1 F1 B1 D'1").map(note => note.semitones()) == [-1, 0, 4, 5, 11, 14]

test "each place is marked by what's wrong with it" {
  expect compare(parse("C1 D1 E2 G2 A1"), parse("C1 E1 E1 F1"))
    == [:right, :wrong_pitch, :wrong_length, :wrong_both, :extra]
  expect compare(parse("C1"), parse("C1 D1")) == [:right, :missing]
}

test "a near miss isn't a match" {
  wanted = parse("C1 D2")
  expect is_match(parse("C1 D2"), wanted)
  expect not is_match(parse(each("", "C1", "C1 D2 E1", "C2 D4", "C'1 D'2", "D2 C1")), wanted)
}
