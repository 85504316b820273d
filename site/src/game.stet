// The puzzle that's open, and the player's plans for it.
import ./rules/puzzles

pub var puzzle_index = 0
pub live puzzle = puzzles.all[@puzzle_index]

pub fn open(index: Int) { @puzzle_index = index }
