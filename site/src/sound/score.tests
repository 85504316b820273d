import ../rules/tune { parse }

test "whoever performs a tune, its notes are in tune and follow one another" {
  for performer in Person.all {
    tones = solo(performer, parse("A,1 C3 A2"))
    expect tones.map(tone => tone.hertz.round()) == [440.0, 523.0, 880.0]
    expect tones.map(tone => (tone.start, tone.length)) == [(0.0, 0.17), (0.17, 0.51), (0.68, 0.34)]
  }
}
