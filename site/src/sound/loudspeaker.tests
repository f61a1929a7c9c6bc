import test_tabs { wait }
import ../driver { speak_after, verdict }

// This one has the real loudspeaker, so it runs in Chromium.
test "Web Audio takes the rails, the voices and an interruption without complaint" with test_tabs {
  tab = speak_after(7s)
  wait(5s)
  expect verdict(tab).starts_with("An interruption")
  expect tab.browser_messages().is_empty()
}
