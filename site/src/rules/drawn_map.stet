// Reads a town from a map that's drawn in text, with a word for each row.
//
//   .  street    =  bridge    ~  water    ^  trees    *  garden    #  a house
//
// A capital letter is the home of the person with that initial, and the small letter is where
// their errand takes them. Coco's letter is a perch in the water.
import ./town { Spot, Tile, Town, all_spots, columns, rows }

table tile_for(symbol: u8) -> Tile {
  '.'        => :street
  '='        => :bridge
  '~' or 'C' => :water
  '^'        => :trees
  '*'        => :garden
  else       => :building
}

fn symbols(drawing: Str) -> Text {
  lines = drawing.words().list()
  if lines.size != rows or lines.any(line => line.size != columns) { panic("a map is misshapen") }
  lines.join("")
}

pub fn read_town(drawing: Str) -> Town {
  var tiles = Map<Spot, Tile>()
  for i, symbol in symbols(drawing).bytes { tiles[all_spots[i]] = tile_for(symbol) }
  Town { tiles }
}

pub fn find(drawing: Str, letter: u8) -> Spot? { all_spots[try symbols(drawing).find(letter)] }
