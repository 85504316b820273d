import ../rules/tune { parse }

test "whoever performs a tune, its notes are in tune and follow one another" {
  for performer in Person.all {
    tones = solo(performer, parse("A,1 C3 A2"))
    expect tones.map(tone => tone.hertz.round()) == [440.0, 523.0, 880.0]
    expect tones.map(tone => (tone.start, tone.length)) == [(0.0, 0.17), (0.17, 0.51), (0.68, 0.34)]
  }
}

test "a recital has the whole melody, a bass note and a triad" {
  tones = recital(Song { title: "", opening: parse("A1"), rest: parse("C1"), chords: parse("A2") })
  expect tones.map(tone => tone.hertz.round()) == [880.0, 523.0, 220.0, 440.0, 262.0, 330.0]
}
