// A viewer for a picture of 4096 by 2048 pixels, on a slow connection. Each frame is drawn with the
// level of the tile that shows each spot, or a dot where there's a hole.

import tilemap { Area, Cover, Grid, TileMap, View }

const picture = Area { low: [0, 0], high: [4096, 2048] }
const columns = 32
const rows = 8

// Draws a frame, and then lets the first few tiles that it asked for arrive.
fn show(edit map: TileMap<Text, 2>, caption: Str, view: View<2>, arrivals: Size) {
  map.set_view("window", view)
  cover = map.cover(view)
  unneeded = map.unneeded()
  Console.print("{caption}: {cover.fetch.size} to fetch, {unneeded.size} unneeded")
  for row in 0..rows { Console.print(draw_row(cover, view.area, row)) }
  Console.print("")

  // A real viewer would keep some of these, as far as its memory allows.
  for tile in unneeded { map.remove(tile) }
  for tile in cover.fetch.first_items(arrivals) {
    map.put(tile, "the pixels of {tile.level}/{tile.position[0]}/{tile.position[1]}")
  }
}

fn draw_row(cover: Cover<2>, window: Area<2>, row: Int) -> Text {
  var line = ""
  y = window.low[1] + (window.high[1] - window.low[1]) * row / rows
  for column in 0..columns {
    x = window.low[0] + (window.high[0] - window.low[0]) * column / columns
    spot = Area { low: [x, y], high: [x + 1, y + 1] }
    match cover.pieces.first_where(piece => not piece.area.overlap(spot).is_empty()) {
      some(piece) => line.add_int(piece.tile.level)
      none => line.add(".")
    }
  }

  line
}

fn main() {
  var map = TileMap<Text, 2>(Grid([256, 256], finest_level: 4))
  whole = View { area: picture, level: 2 }
  close = View { area: Area { low: [1024, 512], high: [3072, 1536] }, level: 3 }

  show(edit map, "Opened", whole, arrivals: 4)
  show(edit map, "Half loaded", whole, arrivals: 4)
  show(edit map, "Zoomed in", close, arrivals: 6)
  show(edit map, "Sharpening", close, arrivals: 2)
  show(edit map, "Zoomed out again", whole, arrivals: 0)
}
