import test_tabs { wait }
import ./playing { color_of, open_game }

with test_tabs

test "the page opens on a warm sky over green water" {
  tab = open_game()
  wait(500ms)
  (sky, water) = (color_of(tab, 900.0, 150.0), color_of(tab, 1100.0, 540.0))
  expect sky.r > sky.b and water.g > water.r + 40
}
