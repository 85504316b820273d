import ./samples { spots }
import ./tune { parse }

const first_tune = parse("C1 D1 F2")

fn actor(habit: Habit, departure: Int, path: [(Int, Int)]) -> Actor {
  Actor { habit, can_whistle: true, outing: Outing { departure, path: spots(path) } }
}

// For everyone but the baker, who taught them and when.
fn lessons(actors: [Actor]) -> List<Text> {
  spread(actors, first_tune, 5)[1..].map(version => match version {
    some(it) => "{it.teacher else -1} at {it.minute}"
    none => "never"
  })
}

test "earshot is the eight tiles around a whistler" {
  (x, y) = (each(-2..3), each(-2..3))
  expected = if x.abs() < 2 and y.abs() < 2 { "0 at 0" } else { "never" }
  expect lessons([actor(:faithful, 0, [(0, 0)]), actor(:flips, 0, [(x, y)])]) == [expected]
}

test "nobody hears or is heard from indoors" {
  expect lessons([actor(:faithful, 1, [(0, 0)]), actor(:flips, each(0, 2), [(0, 0)])]) == ["never"]
}

test "a tune makes one hop a minute, and each habit is applied once however long they listen" {
  actors = [
    actor(:faithful, 0, [(0, 0); 4]),
    actor(:reverses, 0, [(1, 0); 4]),
    actor(:drops_last, 0, [(2, 0); 4]),
  ]
  expect lessons(actors) == ["0 at 0", "1 at 1"]
  expect spread(actors, first_tune, 5)[2]?.tune == parse("F2 D1")
}

test "the nearest whistler teaches, and a tie goes to the first in the list" {
  baker = actor(:faithful, 0, [(0, 0), (0, 0)])
  rival = actor(:flips, 0, [(1, 0), (1, 1)])
  expect lessons([baker, rival, actor(:drags, 1, [(1, 1)])])[1] == "1 at 1"
  expect lessons([baker, rival, actor(:drags, 1, [(0, 0)])])[1] == "0 at 1"
  expect lessons([baker, rival, actor(:drags, 1, [(0, 1)])])[1] == "0 at 1"
}

test "the first tune sticks, even if another whistler comes nearer later" {
  baker = actor(:faithful, 0, [(0, 0)])
  rival = actor(:flips, 0, [(1, 0), (1, 1)])
  expect lessons([baker, rival, actor(:drags, 0, [(1, 1), (1, 1)])])[1] == "0 at 0"
}

test "someone who can't whistle learns the tune but doesn't pass it on" {
  listener = Actor { ..actor(:faithful, 0, [(1, 0); 4]), can_whistle: false }
  expect lessons([actor(:faithful, 0, [(0, 0)]), listener, actor(:drags, 0, [(2, 0); 4])])
    == ["0 at 0", "never"]
}

test "the last minute counts, and later ones don't" {
  expect lessons([actor(:faithful, 5, [(0, 0)]), actor(:flips, 5, [(0, 0)])]) == ["0 at 5"]
  expect lessons([actor(:faithful, 6, [(0, 0)]), actor(:flips, 6, [(0, 0)])]) == ["never"]
}
