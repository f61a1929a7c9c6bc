import test_tabs { wait }
import ../driver { speak_after, take_seat, verdict }

// These have the real loudspeaker, so they run in Chromium.
test "Web Audio takes the rails, the voices and an interruption without complaint" with test_tabs {
  tab = speak_after(7s)
  wait(5s)
  expect verdict(tab).starts_with("An interruption")
  expect tab.browser_messages().is_empty()
}

test "random clicks, keys and reloads never break the page" with test_tabs {
  set_time_limit(120s)
  take_seat().run_random_steps(60)
}
