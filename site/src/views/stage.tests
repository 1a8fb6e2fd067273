import test_tabs { css, open_tab, wait }
import ../steps { scrape, slid, stage }

with test_tabs

test "the leg follows a drag from anywhere, and stops at its ends" {
  tab = open_tab("/")
  scrape(tab, [900.0, 600.0])
  expect slid(tab) == 300
  scrape(tab, [100.0, 200.0])
  expect slid(tab) == 200
  scrape(tab, [1150.0, 20.0])
  expect slid(tab) == 1000
}

test "an interrupted touch lets go of the leg" {
  tab = open_tab("/")
  tab.finger_down(stage, 900.0, 330.0)
  tab.finger_move(stage, 800.0, 330.0)
  expect tab.count(css(".held")) == 1
  tab.cancel_touch()
  tab.point_at(stage, 300.0, 330.0)
  wait(1s)
  expect slid(tab) == 100 and tab.count(css(".held")) == 0
}

test "with two fingers down, only the newer one moves the leg" {
  tab = open_tab("/")
  tab.finger_down(stage, 900.0, 330.0)
  tab.finger_down(stage, 400.0, 330.0, finger: 2)
  tab.finger_move(stage, 600.0, 330.0)
  tab.finger_up()
  tab.finger_move(stage, 350.0, 330.0, finger: 2)
  wait(1s)
  expect slid(tab) == 50
}
