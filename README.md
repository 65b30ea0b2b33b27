# One Lever, Every Chute

Wedding invitations tumble through a tangle of mail chutes, and your one lever flips every gate at
once. Send each to the house that has its seal, and then see who turns up: the people you invited,
strangers in false mustaches, or a goose. There are five weddings, of about a minute each.

It's a web page of HTML and SVG, written in Stet. Stet's pages are experimental, and this one has
only been tried in Chromium.

    stet run --watch                  # serves the page
    stet prove --thorough             # proves the rules
    stet test --thorough --scripts    # runs the tests, some of them in Chromium
    stet release                      # writes the site to site/dist

## Playing

- **Hold Space,** or press on the lever or the chutes. White gates swing right, and black ones, which
  are mounted in reverse, swing left. Let go and they all swing back.
- **Follow the ribbons.** A chute carries the color of each house that it leads to.
- **Enter** presses the main button, unless you've tabbed to another control.
- **Escape** pauses, and so does leaving the window.
- **Watch a perfect run** has the page play your batch, and then you can try the same one.
- **Hints** say what the next two gates need. Turn them off for a harder game.

The browser remembers your settings, and your best result at each wedding.

## The rules

### Proved, whatever the player does

- The lever throws every gate, and a reversed gate goes the other way.
- An envelope takes the side that its gate is on at the millisecond that it arrives. A later flip
  doesn't turn it back, and it makes no difference how time is cut into frames.
- Every envelope lands in exactly one mailbox. None is lost, copied, or left circling for ever.
- At least three envelopes are in flight, from the start until the last is posted.
- A player who has the lever right at each of the batch's cues delivers everything, whatever they do
  in between. A cue is an instant at which an envelope on the perfect run reaches a gate.
- A household counts as having come exactly when its invitation landed at its own house.

### Checked on every batch

A search proposes each batch, and a check accepts or refuses it. It's proved that in any batch that
it accepts:

- The cues lead every envelope home, so a perfect run exists.
- Two cues that need a flip between them are at least 400 ms apart, and none comes in the first
  second. The earlier weddings allow longer, up to 800 ms.
- Each envelope is for a different household.
- The post quickens. Counting back from the end in groups of four gaps, each group is quicker than
  the one before it. Single gaps are uneven, to leave room for the flips.

### Only tested

- That the search finds a batch. Each wedding has 100 shuffles, and a test wins all 500 while being
  199 ms early or late on every flip.
- That keys, pointers and the browser's clock reach the rules correctly, and that pausing works.
- The hints, the tallies, the saved results, and what's drawn, including the seating picture.

Tests play the sounds, but don't check what's heard. Nor do they time a flip that falls between two
frames, since the test browser draws a frame at each step.

## Where the brief was silent

- Four households share each house and its mailbox. That lets a long batch have a different household
  on every envelope.
- Each envelope gets one second chance. At its next spring it falls through to the goose or the goat.
- A perfect run needs no loop, and a rescue isn't promised: an envelope may come back level with one
  that needs the opposite. The hints then favor the one that's still on course.
- A flip in the very millisecond of an arrival is too late. One that the browser reports after a
  later frame counts from that frame.
- If the page stalls for over a tenth of a second, the envelopes wait for it.
- Space never presses a button, so that a late flip can't dismiss the seating picture.
- Every wedding is open from the start. Delivering three quarters of a batch offers the next one.

## The code

It's all in site/src, with each file's tests and styles beside it.

| Part | Files |
|-|-|
| The proved rules | tangle, envelope, cues, batch, round |
| Other plain logic | guests, weddings, layout, curve, routes, scheduler, arrivals, turnout, stopwatch |
| State | game, saved, sound |
| The post room | board, machine, post, hints, mailboxes, emblems, animals |
| The wedding | seating, venue, people |
| The controls | app, lever, desk, picker, help |

The page uses Stet's look and icons. It leaves out widgets/shortcuts, which doesn't hear a key being
let go; widgets/tabs, whose arrow keys would throw away a batch in play; and widgets/dialog, since
the chutes and the lever have to stay usable during a pause.
