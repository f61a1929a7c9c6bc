import test_tabs { css, wait }
import ../sound/loudspeaker { Loudspeaker }
import ../driver { Silent, take_seat }

with test_tabs, Loudspeaker = Silent {}

test "halfway to Brack, the train is an eighth of the way along the line" {
  tab = take_seat()
  wait(27_500ms)
  expect tab.attribute(css(".track span"), "style")?.contains("12.5%") == true
  expect tab.texts(css(".route .next")) == ["Brack 00:15"]
  expect tab.texts(css(".route .passed")) == ["Marlow Cross 22:40"]
}
