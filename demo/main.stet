// A viewer for a picture of 4096 by 2048 pixels, on a slow connection. Each frame is drawn with the
// level of the tile that shows each spot, or a dot where there's a hole.

import tilemap { Area, Cover, Grid, Tile, TileMap, View }

const picture = Area { low: [0, 0], high: [4096, 2048] }
const columns = 32
const rows = 8
const frame_ms = 500

// The close view needs eight tiles, so there's room for one more.
const tile_budget = 9

// The server lacks one tile, and can't be reached during one frame.
const lacking = Tile { level: 3, position: [3, 2] }
const outage_ms = 2000

type Viewer {
  map: TileMap<Text, 2>,
  // The requests that the server has yet to answer, oldest first.
  in_flight: List<Tile<2>> = [],
  now: Int = 0,
}

// Draws a frame, and then lets a few answers come before the next.
fn Viewer.show(edit self, caption: Str, view: View<2>, answers: Size) {
  @map.set_view("window", view)
  plan = @map.plan(["window"], limit: 4, preview_depth: 2, now: @now)
  @in_flight.retain(tile => not plan.cancel.has(tile))
  @in_flight.extend(plan.start)

  // This one plans for every frame. One that sleeps would set a timer for `ask_again_at`.
  retry = if plan.ask_again_at is some(time) { ", retry in {time - @now} ms" } else { "" }
  Console.print("{caption}: {plan.cancel.size} canceled, {plan.start.size} started{retry}")
  cover = @map.cover(view)
  for row in 0..rows { Console.print(draw_row(cover, view.area, row)) }

  for (_, pixels) in @map.trim(tile_budget) { Console.print("Freed {pixels}") }
  Console.print("")

  for _ in 0..min(answers, @in_flight.size) { @receive(@in_flight.remove(0)) }
  @now += frame_ms
}

fn Viewer.receive(edit self, tile: Tile<2>) {
  if @now == outage_ms {
    @map.report_failure(tile, at: @now)
  } else if tile == lacking {
    @map.report_absent(tile)
  } else {
    @map.put(tile, "the pixels of {tile.level}/{tile.position[0]}/{tile.position[1]}")
  }
}

fn draw_row(cover: Cover<2>, window: Area<2>, row: Int) -> Text {
  var line = ""
  y = window.low[1] + (window.high[1] - window.low[1]) * row / rows
  for column in 0..columns {
    x = window.low[0] + (window.high[0] - window.low[0]) * column / columns
    spot = Area { low: [x, y], high: [x + 1, y + 1] }
    match cover.pieces.first_where(piece => not piece.area.overlap(spot).is_empty()) {
      some(piece) => line.add_int(piece.tile.level)
      none => line.add(".")
    }
  }

  line
}

fn main() {
  var viewer = Viewer { map: TileMap(Grid([256, 256], finest_level: 4)) }
  whole = View { area: picture, level: 2 }
  close = View { area: Area { low: [1024, 512], high: [3072, 1536] }, level: 3 }

  viewer.show("Opened", whole, answers: 1)
  viewer.show("Previewed", whole, answers: 2)
  viewer.show("Zoomed in", close, answers: 4)
  viewer.show("Sharpening", close, answers: 4)
  viewer.show("Offline", close, answers: 4)
  viewer.show("Waiting", close, answers: 4)
  viewer.show("Retrying", close, answers: 4)
  viewer.show("Loaded", close, answers: 4)
  viewer.show("Zoomed out again", whole, answers: 0)
}
