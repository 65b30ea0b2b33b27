# Reviews

The four bugs below have since been fixed, and the owner has answered the questions. README.md has the
rules as they stand.

## 2027-01-09, at 93b7e4b

Two bugs were found, and both were seen on the built page in Chromium. Times are milliseconds on the
batch's clock.

### Bugs

**1. After a click on the chutes, a press of Space that's in time can count as late.**

- Input: start the Elopement's shuffle 0, and click once on the chutes. Joyce reaches the first gate
  at 1500, and needs the lever held. Press Space at 1475, while the page is busy from 1455 to 1515,
  as in one slow frame. (A busy loop stood in for that. The frames, the click and the key were real.)
- Right answer: Joyce goes right. SPEC.md has an envelope follow the gate's position at the instant
  that it arrives, and README.md says that a press counts at its own time, to the millisecond, even
  between two frames. No frame came between the press and its handling, and the delay was under the
  tenth of a second that counts as a stall.
- What it did: the press counted at about 1516, and Joyce went left, 4 times out of 4. Without the
  click, the same press sent it right, 4 times out of 4. A click on the title has the same effect as
  one on the chutes. The mouse's own presses were timed correctly.
- It's usually small. Over 100 presses and releases at the Royal Wedding, with no busy loop, keys
  counted up to 5 ms late, and up to 29 ms late with the processor slowed sixfold.

**2. A tray can show an express in front of the envelope that leaves next.**

- Input: at the Village Hall's shuffle 0, hold the lever throughout, and watch the right tray from
  47600. Haas is lying there, and Doyle arrives by express.
- Right answer: Haas stays in front, since it leaves at 47951 and Doyle at 49358. README.md says "A
  tray shows the next three to leave, with the first in front".
- What it did: Doyle took the front place, and Haas was moved back to the second. At 47951 Haas
  jumped out from behind, and left over Doyle, which lay there for another 1.4 seconds.
- It also happens at the Elopement's shuffle 0 with the lever untouched: from 38100 to 39000, Bloom
  is in front of Lopez, which leaves first. The wrong one is in front at some time in 227 of the 1000
  runs in which the lever is never moved (500 shuffles, held or released). It changes no turn or
  landing.

### For the owner to decide

- **May a hint ask for a quicker flip than the wedding allows?** README.md says that steering a stray
  to a spring isn't promised, and that those hints give way to envelopes on course. But they give way
  only within 300 ms, and look like any other hint. At the Village Hall's shuffle 0, follow the hints,
  but slip Novak at 30256. They say HOLD for Novak at 32320, and "then let go" for Bloom at 32628.
  That's 308 ms, where the wedding allows 650. A player who takes the 650 loses Bloom, which was on
  course, to Anchor Quay. Of the 9600 runs with one slip at the first gate, 1785 have hints that are
  closer than the flip time. None of those is at the Elopement.
- **May an express be late?** This is README.md's open question, and the ticket says exactly 3000 ms.
  After a single slip, 178 of 1263 expresses are late, by up to 1693 ms (the Garden Party's shuffle
  40, with Osei slipped at 48748). After many slips it can be far longer, under a sign that reads
  EXPRESS. With the lever held throughout the Castle's shuffle 25, Sato reaches a spring at 51086 and
  has the turn 72718, which is 18.6 seconds late.

### Also tried, with nothing wrong

- Whole batches at all five weddings on the built page, by the hints, mostly with random slips.
  The tallies, headline, places, postmarks and best results agreed, and nothing was thrown or logged.
- A key and the mouse, 2 ms before an arrival and 2 ms after it, between two frames.
- Space after a click on a disabled button, a setting or the background, and at each stop of Tab.
- A worse result after a better one, two tabs, a reload, full or forbidden storage, and no Web Audio.
- Eleven more window sizes, by measuring. The lever is cut off only in two that are smaller than
  README.md promises, 568 by 270 and 320 by 500.

Touch and other browsers weren't tried.

## 2027-01-09, at 5bccddf

This looked where the review above didn't, and found two small bugs, both with touch. They were seen
on the built page in Chromium, with touches sent by its DevTools protocol, and not on a real phone.
The code hasn't changed, so the two bugs above still stand.

### Bugs

**1. Pause does nothing while another finger holds the lever.**

- Input: on a touch screen, tap Start sorting, and hold the lever or the chutes with one finger. Tap
  Pause with a second finger.
- Right answer: the game pauses, as it does for a click on Pause while Space is held. The button is
  enabled, a phone has no Escape, and the player has a finger down for much of every batch.
- What it did: the batch went on running, 18 times out of 18, at 375 by 553, 390 by 664 and 667 by
  375. It didn't pause when the first finger lifted either. So the player has to let go first, which
  throws every gate with the envelopes still falling. Start sorting ignores a second finger too.

**2. A finger on the top edge of the chutes presses a wedding, and can throw away a paused batch.**

- Input: at 390 by 664, start the Elopement and pause it. Tap the chutes halfway across, 3 pixels
  below their top edge, with a touch whose radius is 10 pixels. With a radius of 20, 8 below will do.
- Right answer: the lever is held and let go, and the batch stays paused. The touch is on the chutes,
  and README.md says that a press there holds the lever.
- What it did: the batch was gone, and the Garden Party was ready to start. While a batch is running,
  the same touch does nothing, so the flip is lost. That also happens at 375 by 553.
- The strip is narrow. At 12 pixels below the edge, every touch held the lever.

### For the owner to decide

- **May a stray's hint flash up too late to follow?** This adds to the question on hints above, where
  300 ms may look like the least that they allow. A stray's hint that has given way comes back as soon
  as the other envelope has passed its gate. At the Garden Party's shuffle 0, follow the hints, but
  slip Joyce at 48261. They say HOLD for Rossi until 50161, with no "then let go". Next they say LET GO
  for Joyce, for just 69 ms, where the wedding allows 550. By a model of the rules, 830 of the 9600
  runs with one slip at the first gate have such a hint for under 300 ms, and 372 for under 100. None
  is at the Elopement.

### Also tried, with nothing wrong

- All 500 shuffles on the built page, with random slips and a driven clock, against a separate model
  written from README.md. Many flips came 1 ms before an arrival, or in the very millisecond of the
  one before. Every arrival, tally, sign and seat agreed, over 2247 loops, 297 of them by express.
- `stet test --js`, which the gate doesn't run. The 65 tests that can run that way passed.
- Touch: a long press, a slide off the lever or the chutes in play, two fingers, quick taps, and
  waking suspended sound.
- The mouse let go outside the window, a drag with all the text selected, and double clicks.
- Saved data from before the Sound setting, cut short, or naming an unknown wedding. What can't be
  read is set aside, and the game starts from its defaults.
- Leaving the page with Space held and coming back, and pausing again during the countdown.
- The Castle's shuffle 1, held throughout, with the processor slowed sixfold. Its 75.4 seconds took
  75.5.
- README.md's "may briefly cover another": at most 450 ms, in seven runs with the lever never moved.
- Forced colors, and dark mode.

A real phone, a screen reader and other browsers weren't tried.
