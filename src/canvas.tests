import ./geometry { foot, inch }
import ./layout { Layout }
import ./samples { east_west, north_south, spot }
import ./schedule { Schedule }

test "walls join up, around their openings and their rooms' labels" {
  long = [0, 6].map(y => east_west(y * foot, 0, 12 * foot, 6 * inch))
  short = [0, 4, 12].map(x => north_south(x * foot, 0, 6 * foot, 6 * inch))
  var built = Layout(long + short, 8 * foot)
  built = built.with_opening(spot(built, 4 * foot, 3 * foot), :door, 30 * inch, 80 * inch)
  built = built.with_opening(spot(built, 8 * foot, 0), :window, 3 * foot, 4 * foot)
  home = Plan(built, :imperial)

  var frame = Frame.new((25, 7))
  viewport = Viewport { middle: Point { x: 6 * foot, y: 3 * foot }, size: Point { x: 25, y: 7 } }
  draw(edit frame, home, Schedule(home).rooms, viewport, [])
  expect frame.text().lines() == [
    "┏━━━━━━━┳━━━━═══════━━━━┓",
    "┃       ┃               ┃",
    "┃       ┆     Room 2    ┃",
    "┃ Room 1┆   41.25 ft²   ┃",
    "┃       ┆  7'6\" × 5'6\"  ┃",
    "┃       ┃               ┃",
    "┗━━━━━━━┻━━━━━━━━━━━━━━━┛",
  ]
}
