import test_tabs { css, open_tab, wait }
import ../speaker { Speaker }
import ../steps { Listener, points, slid, stage }

with test_tabs, Speaker = Listener {}

test "the song draws a later, higher note to the right and above, in its own color" {
  tab = open_tab("/")
  tab.click("Play")
  wait(800ms)
  c = points(tab, `.song path[stroke^="hsl(2 "]`)[0]
  g = points(tab, `.song path[stroke^="hsl(178 "]`)[0]
  expect g.0 > c.0 and g.1 < c.1
  expect points(tab, ".wing-arrow")[0].0.is_near(100.0 + F64(slid(tab)), 0.6)
}

test "all of the song shows, in front of the glass, even on a phone" {
  tab = open_tab("/")
  tab.resize(each(390, 1280), 800)
  tab.set_frame_rate(10)
  tab.click("Play")
  wait(4s)
  (song, picture) = (tab.bounding_box(css(".song")), tab.bounding_box(stage))
  expect song.x > picture.x and song.width > 0.45 * picture.width
  expect song.x + song.width < picture.x + picture.width

  // Nothing is painted over a picture's last part.
  expect tab.count(css("#stage > :last-child .song")) == 1
}
