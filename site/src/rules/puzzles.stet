// The nine mornings. drawn_map.stet has the key to their maps, and tune.stet to their notes.
import ./puzzle { Puzzle, Setting, Song }
import ./tune { parse }

pub const all: List<Puzzle> = [
  Puzzle {
    id: "lamb",
    title: "One Note Too Many",
    story: "Bruno’s tune is one note too long, and Pip always drops the last. Slide Pip’s "
      + "departure later, so that he steps out just as Bruno comes by.",
    first_tune: parse("E3 D1 C2 D2 E2 G2"),
    song: Song {
      title: "Mary Had a Little Lamb",
      opening: parse("E3 D1 C2 D2 E2"),
      rest: parse("E2 E4 D2 D2 D4 E2 G2 G4 E3 D1 C2 D2 E2 E2 E2 E2 D2 D2 E2 D2 C8"),
      chords: parse("C8 C8 G8 C8 C8 C8 G8 C8"),
    },
    hint: [:pip],
    deadline: 15,
    setting: Setting("""
      ^B##^#^##V#p
      ^......^....
      ^.#P#b.#.#^*
      ^........*^^
      ^.##^#*#.#~~
      *.........~~
      ^^*^^*^~~~~~
      """),
  },
  Puzzle {
    id: "twinkle",
    title: "The Long Way Round",
    story: "Flora turns a tune upside down, but her walk passes neither Bruno nor the window. "
      + "Choose someone, then click a street to send them by it.",
    first_tune: parse("C2 C2 F,2 F,2 E,2 E,2"),
    song: Song {
      title: "Twinkle, Twinkle, Little Star",
      opening: parse("C2 C2 G2 G2 A2 A2"),
      rest: parse("G4 F2 F2 E2 E2 D2 D2 C8"),
      chords: parse("C8 F4 C4 F4 C4 G4 C8"),
    },
    hint: [:flora],
    deadline: 14,
    setting: Setting("""
      ^#B#^#F#^#f^
      ^..........^
      ^.#*#.#^#.#^
      ..........^^
      ^.#b#.*^#.V^
      ^..........*
      ~~~~~~~^*^^^
      """),
  },
  Puzzle {
    id: "joy",
    title: "Little Ears",
    story: "It takes two neighbors to make today’s melody, and the third would spoil it. Viola "
      + "keeps the first tune that she hears, so mind who gets there first.",
    first_tune: parse("E1 E1 D1 C1 C1 D1"),
    song: Song {
      title: "Ode to Joy",
      opening: parse("E2 E2 F2 G2 G2 F2"),
      rest: parse("E2 D2 C2 C2 D2 E2 D3 C1 C8"),
      chords: parse("C8 G8 C8 G4 C8"),
    },
    hint: [:otto, :flora],
    deadline: 13,
    setting: Setting("""
      ^BOf^P#^#oV^
      ............
      .p#.#*^#.#b.
      ............
      ^#.##^#F.#~~
      ^.........~~
      ^^*^~~~~~~~~
      """),
  },
  Puzzle {
    id: "boat",
    title: "Back to Front",
    story: "Wanda and Pip are both needed, and it matters who hears it first. Which of Bruno’s "
      + "notes has to go?",
    first_tune: parse("G2 E3 D1 C2 C3 C3"),
    song: Song {
      title: "Row, Row, Row Your Boat",
      opening: parse("C3 C3 C2 D1 E3"),
      rest: parse("E2 D1 E2 F1 G6 C'1 C'1 C'1 G1 G1 G1 E1 E1 E1 C1 C1 C1 G2 F1 E2 D1 C6"),
      chords: parse("C6 C6 C6 C6 C6 C6 G6 C6"),
    },
    hint: [:wanda, :pip],
    deadline: 14,
    setting: Setting("""
      #Vp#^~^##BP^
      .....=......
      .##^.~.#*w#.
      .#^#.~......
      .....~.###^.
      ^.#b.~.^#W#.
      ^....=......
      """),
  },
  Puzzle {
    id: "doodle",
    title: "No Bridge",
    story: "Nobody can cross the river today. But Coco the parrot sits in the middle of it, and "
      + "repeats the first tune that she hears all morning.",
    first_tune: parse("C4 D2 B,2 D2 C2 B,2"),
    song: Song {
      title: "Yankee Doodle",
      opening: parse("C2 C2 D2 E2 C2 E2 D4"),
      rest: parse("C2 C2 D2 E2 C4 B,4 C2 C2 D2 E2 F2 E2 D2 C2 B,2 G,2 A,2 B,2 C4 C4"),
      chords: parse("C8 C4 G4 C8 C4 G4 C8 F8 G8 C8"),
    },
    hint: [:wanda, :coco, :sam],
    deadline: 13,
    setting: Setting("""
      ^B#f^wb^#FW^
      ............
      ^*^^~...~^*^
      ~~~~~~C~~~~~
      ^#S#~...#sV^
      .....##.....
      ^*^^....^^*^
      """),
  },
  Puzzle {
    id: "bridge",
    title: "Market Square",
    story: "Everyone lives on the same square, so the whistlers have to compete. When several "
      + "are within earshot, the nearest is the one who’s heard.",
    first_tune: parse("A2 G3 F1 G2 A2 B2"),
    song: Song {
      title: "London Bridge",
      opening: parse("G3 A1 G2 F2 E2 F2"),
      rest: parse("G4 D2 E2 F4 E2 F2 G4 G3 A1 G2 F2 E2 F2 G4 D4 G4 E2 C6"),
      chords: parse("C8 C8 G8 C8 C8 C8 G8 C8"),
    },
    hint: [:lena, :flora],
    deadline: 12,
    setting: Setting("""
      ^##^#BOL^F#^
      ............
      .##^....^##.
      .#*#....f*o.
      ............
      ~~.#b#^l#.V^
      ~~..........
      """),
  },
  Puzzle {
    id: "jacques",
    title: "Hurry Up and Wait",
    story: "Bruno’s rhythm limps this morning, and Viola wants it even. Hurrying and dragging "
      + "don’t always cancel out.",
    first_tune: parse("D1 C1 C2 E1 D1 C2"),
    song: Song {
      title: "Frère Jacques",
      opening: parse("C2 D2 E2 C2 C2 D2"),
      rest: parse(
        "E2 C2 E2 F2 G4 E2 F2 G4 G1 A1 G1 F1 E2 C2 G1 A1 G1 F1 E2 C2 C2 G,2 C4 C2 G,2 C4"
      ),
      chords: parse("C8 C8 C8 C8 C8 C8 C2 G2 C4 C2 G2 C4"),
    },
    hint: [:wanda, :zara, :otto],
    deadline: 14,
    setting: Setting("""
      ^#wZ^##^#BP^
      ............
      .~~~=~~~~=~~
      .o#p.#^##.#^
      ............
      ^Vz.Wb*#.#O.
      *...........
      """),
  },
  Puzzle {
    id: "birthday",
    title: "A Surprise for Viola",
    story: "It’s a special day. Flora alone gets the tune within a single beat, but nearly "
      + "isn’t enough for Viola. All four neighbors have to be in on it.",
    first_tune: parse("G2 G1 F2 G2 D2 E4"),
    song: Song {
      title: "Happy Birthday to You",
      opening: parse("G1 G1 A2 G2 C'2 B4"),
      rest: parse("G1 G1 A2 G2 D'2 C'4 G1 G1 G'2 E'2 C'2 B2 A2 F'1 F'1 E'2 C'2 D'2 C'6"),
      chords: parse("G2 C6 G6 G6 C6 C6 F6 C4 G2 C6"),
    },
    hint: [:lena, :sam, :pip, :flora],
    deadline: 15,
    setting: Setting("""
      #BF^PSL^lsp^
      .......^....
      .##.#*.b.##.
      ............
      ^#.##.^#.#^.
      ^.....##.fV.
      ~~~^*.......
      """),
  },
  Puzzle {
    id: "morning",
    title: "The Dawn Chorus",
    story: "The whole town is up, on both sides of the canal. Five mishearings lie between "
      + "Bruno and the window.",
    first_tune: parse("B1 C'1 B1 A1 F1 A1"),
    song: Song {
      title: "Morning Mood",
      opening: parse("G2 E2 D2 C2 D2 E2"),
      rest: parse("G2 E2 D2 C2 D1 E1 D1 E1 G2 E2 G2 A2 E2 A2 G2 E2 D2 C6"),
      chords: parse("C12 C12 C6 A6 G6 C6"),
    },
    hint: [:wanda, :coco, :lena, :flora, :otto],
    deadline: 16,
    setting: Setting("""
      ^fLs^~#b^oV^
      .....=......
      .Ow#.~.S#^F.
      .....C......
      .#Bl.~.#*W#.
      .....=......
      ^*^~~~~~^^*^
      """),
  },
]
