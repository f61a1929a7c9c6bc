# Reviews

## 2027-01-09, at 1bfbe95

I read the rules, the script and the page, and checked 4,000 drawn nights for who gets the floor, long
silences and nights that don't end. I then played the built site in Chromium, in real time, by keyboard,
mouse and touch. That took in dozing from each state and during a stall, double presses, Try again, Pick
it up, reloads, two tabs, a sleeping tab, declining to forget, storage that's full, blocked, spoiled or
cleared, and twenty screen sizes. I measured the sound but didn't listen, and read the live regions with
no real screen reader.

I found no night that breaks a claim, and no panic. Times are seconds of the journey.

### Bugs, worst first

**1. An old tab can empty the notebook and end the ride, though nobody chose to forget.** It's rare.

- Input: in tab A, choose Forget everything and agree. Leave A in the background until the browser
  freezes it (I used DevTools' `Page.setWebLifecycleState`). Clear the site's data in the browser. In a
  new tab B, take your seat and pause at 13.0, when the notebook has three phrases. Let A wake.
- Right: the three phrases and the night stay. README.md says that the notebook has all that you've heard
  since you last forgot everything, in any tab, and these came afterward.
- Seen: B drops to the welcome with an empty notebook, and says nothing. The saved notebook is empty too.
  If A isn't frozen, B's first "Take your seat" falls back to the welcome. Without the earlier Forget
  everything, nothing is lost.

**2. On a small phone the ride scrolls, and Pause goes off the screen.**

- Input: take your seat on a touch screen of 375 by 553, 740 by 280 or 320 by 568. The first two are about
  what a browser's bars leave of a 375 by 667 phone, and of a 360 by 740 one on its side.
- Right: README.md says that on a phone, upright or on its side, the ride doesn't scroll, and that Pause,
  your thought and Speak all show at once. A phone has no P or D key.
- Seen: the page is too tall by 32, 48 and 17 pixels, and opens scrolled down to Speak. Of Pause's 44
  pixels, 18, 2 and 33 show. With the longest verdict it's over 50 too tall on all three. It also scrolls
  at 360 by 560, 667 by 280 and 780 by 304. At 320 wide, the pause scrolls sideways too, and clips "Ride
  on" and the keys.

**3. The ending and the notebook give away words that were cut off, and say that a passenger learned them.**

- Input: press at 11.4, 34.2, 48.9, 96.3, 108.3, 129.2 and 280.9, and ride to Skerry. The fifth press cuts
  Teo's last phrase, "and I start in September.", down to "a—". He gets off without saying it.
- Right: nobody knows whether he got in. SPEC.md says that nobody refers to words that were cut off, and
  the notebook is to hold nothing that was.
- Seen: both show The Wrong Note as unfinished, and both say "The quiet passenger learned that her wrong
  note is going to music college."

**4. After a short doze, a screen reader isn't told that Mr. Pomfret got in first.**

- Input: press at 11.443, 34.436, 56.805, 79.262, 94.022, 132.844 and 215.135, and D at 216.0. You wake at
  Coldharbor at 217.4, and he gets in ahead of the quiet passenger at about 225.
- Right: "She drew breath, but Mr. Pomfret got in first…" is announced, as it is without the D. It happens
  while you're awake, and the ticket that asked for it (740e17c) says that a screen reader gets it too.
- Seen: the sentence appears on the screen, but is in no live region. The status stays empty.

**5. With the sound off, Back to your seat lets out a blip.**

- Input: turn the sound off, pause at 4.1 while Mr. Pomfret is speaking, reload, and choose Back to your
  seat.
- Right: silence, since README.md says that Sound off is remembered.
- Seen: sound reaches the output for about a tenth of a second, in four tries of four at different moments.
  It peaked at 0.02 to 0.11 of full scale, where his voice ordinarily reaches 0.46.

### For the owner to decide

- **Pick it up can lead to nothing new.** Press D at 4.0 and sit on to Skerry. The Green Piano lacks only
  its first three phrases, and Pick it up goes to 227.1, just before its last three, which you have. It
  stays unfinished however often you do that, and the page doesn't say how to fill a gap. README.md names
  this, but it comes of the very doze that the ticket asked for. Should it go to the gap?
- **A double tap on "Ride on" says your thought.** At 390 by 800 and 568 by 320, Speak lies under it. Paused
  at 6.5, two taps 0.15 seconds apart cut Mr. Pomfret off. Try again undoes it.
- **An aside can come over a minute after the words that it takes up.** With presses at 12.872, 26.562,
  35.599 and 80.712, "If he's flat on the fifth note…" comes at 111.0, 65 seconds after Teo said so. It
  breaks no rule, but may puzzle a player.
