// A fake loudspeaker can't be reached from a page that's unloading, so this has the real one.
import test_tabs { css }
import ./driver { night_time, ride, take_seat }

test "a reload in the middle of the ride keeps the night" with test_tabs {
  set_time_limit(120s)
  tab = take_seat()
  ride(tab, [7000], until: 9400)
  tab.reload()
  tab.press("space")
  expect 8400.0 <= night_time(tab) <= 9400.0
  expect tab.texts(css(".mind strong")) == ["An interruption of Mr. Pomfret."]
}
