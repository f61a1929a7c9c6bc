# Reviews

## 2027-01-09, at 1bfbe95

I read the rules, the script and the page, and checked 4,000 drawn nights for who gets the floor, long
silences and nights that don't end. I then played the built site in Chromium, in real time, by keyboard,
mouse and touch. That took in dozing from each state and during a stall, double presses, Try again, Pick
it up, reloads, two tabs, a sleeping tab, declining to forget, storage that's full, blocked, spoiled or
cleared, and twenty screen sizes. I measured the sound but didn't listen, and read the live regions with
no real screen reader.

I found no night that breaks a claim, and no panic. Times are seconds of the journey.

### Bugs, worst first

**1. An old tab can empty the notebook and end the ride, though nobody chose to forget.** It's rare.

- Input: in tab A, choose Forget everything and agree. Leave A in the background until the browser
  freezes it (I used DevTools' `Page.setWebLifecycleState`). Clear the site's data in the browser. In a
  new tab B, take your seat and pause at 13.0, when the notebook has three phrases. Let A wake.
- Right: the three phrases and the night stay. README.md says that the notebook has all that you've heard
  since you last forgot everything, in any tab, and these came afterward.
- Seen: B drops to the welcome with an empty notebook, and says nothing. The saved notebook is empty too.
  If A isn't frozen, B's first "Take your seat" falls back to the welcome. Without the earlier Forget
  everything, nothing is lost.

**2. On a small phone the ride scrolls, and Pause goes off the screen.**

- Input: take your seat on a touch screen of 375 by 553, 740 by 280 or 320 by 568. The first two are about
  what a browser's bars leave of a 375 by 667 phone, and of a 360 by 740 one on its side.
- Right: README.md says that on a phone, upright or on its side, the ride doesn't scroll, and that Pause,
  your thought and Speak all show at once. A phone has no P or D key.
- Seen: the page is too tall by 32, 48 and 17 pixels, and opens scrolled down to Speak. Of Pause's 44
  pixels, 18, 2 and 33 show. With the longest verdict it's over 50 too tall on all three. It also scrolls
  at 360 by 560, 667 by 280 and 780 by 304. At 320 wide, the pause scrolls sideways too, and clips "Ride
  on" and the keys.

**3. The ending and the notebook give away words that were cut off, and say that a passenger learned them.**

- Input: press at 11.4, 34.2, 48.9, 96.3, 108.3, 129.2 and 280.9, and ride to Skerry. The fifth press cuts
  Teo's last phrase, "and I start in September.", down to "a—". He gets off without saying it.
- Right: nobody knows whether he got in. SPEC.md says that nobody refers to words that were cut off, and
  the notebook is to hold nothing that was.
- Seen: both show The Wrong Note as unfinished, and both say "The quiet passenger learned that her wrong
  note is going to music college."

**4. After a short doze, a screen reader isn't told that Mr. Pomfret got in first.**

- Input: press at 11.443, 34.436, 56.805, 79.262, 94.022, 132.844 and 215.135, and D at 216.0. You wake at
  Coldharbor at 217.4, and he gets in ahead of the quiet passenger at about 225.
- Right: "She drew breath, but Mr. Pomfret got in first…" is announced, as it is without the D. It happens
  while you're awake, and the ticket that asked for it (740e17c) says that a screen reader gets it too.
- Seen: the sentence appears on the screen, but is in no live region. The status stays empty.

**5. With the sound off, Back to your seat lets out a blip.**

- Input: turn the sound off, pause at 4.1 while Mr. Pomfret is speaking, reload, and choose Back to your
  seat.
- Right: silence, since README.md says that Sound off is remembered.
- Seen: sound reaches the output for about a tenth of a second, in four tries of four at different moments.
  It peaked at 0.02 to 0.11 of full scale, where his voice ordinarily reaches 0.46.

### For the owner to decide

- **Pick it up can lead to nothing new.** Press D at 4.0 and sit on to Skerry. The Green Piano lacks only
  its first three phrases, and Pick it up goes to 227.1, just before its last three, which you have. It
  stays unfinished however often you do that, and the page doesn't say how to fill a gap. README.md names
  this, but it comes of the very doze that the ticket asked for. Should it go to the gap?
- **A double tap on "Ride on" says your thought.** At 390 by 800 and 568 by 320, Speak lies under it. Paused
  at 6.5, two taps 0.15 seconds apart cut Mr. Pomfret off. Try again undoes it.
- **An aside can come over a minute after the words that it takes up.** With presses at 12.872, 26.562,
  35.599 and 80.712, "If he's flat on the fifth note…" comes at 111.0, 65 seconds after Teo said so. It
  breaks no rule, but may puzzle a player.

## 2027-01-09, a second look, at 2f359d1

I looked where the review above didn't. The code hasn't changed since, so its five bugs still stand.

- I searched the transcripts of 10,000 nights, by hasty and patient players, for lines that are out of
  place, and searched for a way onward from Pick it up in 154 nights.
- In Chromium I took 3,600 random steps across two tabs, on a stepped clock: riding, speaking, dozing, Try
  again, Pick it up, reloading and forgetting. After each step the saved notebook had exactly the story
  phrases heard awake, and a paused seat always came back to the same moment.
- I also tried the browser's Back button, held keys, keys in stacked dialogs, double clicks in the pause
  and the notebook, a processor six times slower, high contrast and larger text. I recorded the events that
  Chromium sends to a screen reader, and Doze from the pause does send the station.

I found no lost data, no broken claim and no panic. I didn't listen, or use a real phone or screen reader.
Times are seconds of the journey. I reached the later ones in Chromium by saving a seat with those presses.

### Bugs, worst first

**6. A second connection gives away words that were cut off.** It's like bug 3, which README.md gives as
the only one.

- Input: press at 10.927, 33.742, 52.632, 163.164, 188.603, 200.958, 215.337, 259.798 and 277.743, and ride
  to Skerry. The last press cuts Mrs. Adair's "and I've dusted it every Monday for forty," down to
  "and I—", and she never says it.
- Right: nobody learns how long she kept the letter, since only that phrase tells. The notebook is to hold
  nothing that was cut off or is still to come.
- Seen: the ending and the notebook stop The Letter at "you burn them after a year,", and both say "The
  letter was delivered, forty years late." It needs no cut: in a third of my nights, many of which began
  as the best one does, she handed the letter over before she had said that phrase.

**7. Someone whose question you answered is tagged "left hanging".**

- Input: press at 10.9, 25.4, 38.6, 51.5, 74.9 and 83.1. The fifth answers Teo's "and what are you meant to
  say to that?", and he replies. The sixth follows an aside of Mr. Pomfret's, and sets off the captain.
- Right: Teo has lost the floor, but wasn't left hanging. The welcome uses those words for an asker who
  gets no answer, and the verdict was "An answer to Teo."
- Seen: his tag says "left hanging" at 86.0, and still does at 190.0. He tells no more of his story.

**8. In high contrast, nothing shows that a thought is going stale.**

- Input: turn on forced colors, as Windows' contrast themes do (I emulated them). Take your seat, and look
  at the thought at 6.7 and at 25.2, when it has under half a second left.
- Right: you can see it running down, as in ordinary colors. That's how you judge whether to wait for
  another fall.
- Seen: the two are the same, pixel for pixel. The stories' bars and the train on the route are gone too.

**9. With the browser's font size at "Very large", the tags run into each other on a laptop.**

- Input: set the default font to 24 pixels, in a window of 1366 by 650. Press at 7.0, and look at 14.5.
- Right: the tags and the stations can be read, and Pause shows, as at 16 or 20 pixels.
- Seen: three tags overflow by 10 to 25 pixels, so that Mrs. Adair's says "on at Tarn Junctio". Two
  stations' names touch, and the ride opens scrolled so that only 14 pixels of Pause show.

### For the owner to decide

- **Pick it up can be a dead end with no doze at all.** After a night with no press, Pick it up on The Fog
  goes to 303.0, as the notebook's ticket asks. From there I tried every way of pressing, a tenth of a
  second apart, and none brings a tenth phrase before Skerry. At least 28 of 150 drawn nights left such a
  story. The notebook keeps that place until another night gets further, or as far sooner. Should it go
  back further?
- **A prompt player runs out of thoughts, and isn't told.** Speak at the first fall after each thought
  comes: 10.9, 25.4, 38.6, 51.5, 74.7, 89.7, 102.8, 116.5, 129.2, 152.1, 165.7, 182.6, 193.1, 225.4 and
  237.8. For the last 77 seconds Speak does nothing and the old verdict stays, with Mrs. Adair's story
  unfinished. Of 2,000 players who held a thought for up to six seconds, and then mostly waited for a fall,
  1,984 had no thought for the last minute. README.md allows it. Should the page say that none is left?
- **Riding on from a pause sends a screen reader the phrase and the verdict again.** Press at 7.0, pause
  during your remark and ride on, and "Mr. Pomfret was cut off at…" is sent twice. README.md says once,
  though the repeat may help a player to find their place.
