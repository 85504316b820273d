import ./every_plan { walkable_lines }
import ./puzzles

fn lines_to_viola(morning: Puzzle, start: [Person]) -> List<List<Person>> {
  if start.has(:viola) { return [start] }
  morning.setting.residents
    .filter(next => not start.has(next.person))
    .flat_map(next => lines_to_viola(morning, start + [next.person]))
}

test "a line can be walked just when some plans walk it, whatever tune it makes" {
  morning = puzzles.all[each(0..puzzles.all.size)]
  expect lines_to_viola(morning, [:bruno]).filter(line => can_be_walked(morning, line))
    == walkable_lines(morning)
}
