import test_tabs { css, wait }
import ../driver { Silent, clock, ride, ride_to_the_end, take_seat, verdict }
import ../rules/nights { late_thought_night }
import ../sound/loudspeaker { Loudspeaker }

with test_tabs, Loudspeaker = Silent {}

test "an interruption is there in the review, and can be tried again as a change of subject" {
  tab = ride_to_the_end([10_400])
  tab.click("Every word")
  expect tab.texts(css(".every-word p span"))[2..5] == [
    "which was a green upr—",
    "Everyone gets it wrong the first time.",
    "Sorry, is that about one sale? I'm lost.",
  ]
  expect tab.texts(css(".every-word h3"))[1] == "00:15, leaving Brack"

  tab.click("Your timing")
  expect tab.texts(css(".moments strong"))[..2]
    == ["An interruption of Mr. Pomfret.", "It went stale."]
  expect tab.count(css(".stave.voice-you rect")) == 1
  expect tab.attribute(css(".stave.voice-you rect.interruption"), "x") == "10400"
  expect tab.attribute(css(".stave.voice-pomfret rect.telling[x='9003']"), "width") == "1397"

  // That goes back to 3.1 seconds, and his pitch falls from 10.8.
  tab.click("Try again: Everyone gets it wrong the first time.")
  wait(8200ms)
  tab.press("space")
  wait(1s)
  expect verdict(tab).starts_with("A change of subject, toward Teo.")
}

test "going back to a later thought keeps what you did before it" {
  tab = ride_to_the_end([11_400])
  tab.click("Your timing")
  tab.click("Try again: You get what you pay for.")
  expect verdict(tab).starts_with("A change of subject, toward Teo.")
  wait(3s)
  expect tab.texts(css(".thought q")) == ["You get what you pay for."]
}

test "a thought that the last station overtook isn't said to have gone stale" {
  tab = ride_to_the_end(late_thought_night)
  tab.click("Your timing")
  expect tab.texts(css(".moments strong"))[11..] == ["It went stale.", "The train got in first."]
  expect tab.texts(css(".moments .unsaid")).last() == "There's always someone listening."
}

test "an unsaid thought's words are in its row just once" {
  tab = ride_to_the_end(late_thought_night)
  tab.click("Your timing")
  rows = tab.texts(css(".moments li"))
  expect rows.first()
    == "Everyone gets it wrong the first time. It went stale. You never said it. Try again"
  expect rows.last()
    == "There's always someone listening. The train got in first. You never said it. Try again"
}

test "the pause has your timing so far, and Try again goes back from there" {
  tab = take_seat()
  ride(tab, [7000], until: 12_000)
  tab.press("p")
  tab.click("Your timing")
  expect tab.texts(css(".moments strong")) == ["An interruption of Mr. Pomfret."]
  tab.click("Try again: Everyone gets it wrong the first time.")
  expect clock(tab) == "3.1" and tab.count(css("dialog")) == 0
  ride(tab, [11_200], from: 3087, until: 12_500)
  expect verdict(tab).starts_with("A change of subject, toward Teo.")
}

test "a thought has no row in the pause until it has been said or gone stale" {
  tab = take_seat()
  wait(25s)
  tab.press("p")
  tab.press_in("Your timing", "enter")
  expect tab.count(css(".moments li")) == 0 and tab.count(css(".none-yet")) == 1
  tab.press("escape")
  tab.press("p")
  wait(1s)
  tab.press("p")
  tab.click("Your timing")
  expect tab.texts(css(".moments strong")) == ["It went stale."]
  expect tab.count(css(".none-yet")) == 0
}
