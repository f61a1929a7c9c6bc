import test_tabs { css, wait }
import ../driver { take_seat }

with test_tabs

test "a station's sign is in the window only while the train is there" {
  tab = take_seat()
  expect tab.texts(css(".station-sign")) == ["Marlow Cross"]
  wait(30s)
  expect tab.count(css(".station-sign")) == 0
  wait(29s)
  expect tab.texts(css(".station-sign")) == ["Brack"]
}
