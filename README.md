# One Lever, Every Chute

This is a game of timing. Wedding invitations tumble through a tangle of mail chutes, and your one
lever flips every gate at once. Send each envelope to the house that has its seal, and then see who
turns up: the people you invited, strangers in false mustaches, or a goose. There are five weddings,
of about a minute each. The game is a web page of HTML and SVG, written in Stet.

## Play a first batch

Run this in the project's folder:

    stet run --watch

1. Open http://127.0.0.1:8080. The card beside the chutes says "The Elopement", with 12 to go.
2. Press Enter for the card's main button, Start sorting, and the envelopes start to fall.
3. A label appears under the gate that an envelope will reach next. Hold Space down when it says
   HOLD, and release it when it says LET GO.
4. After about 40 seconds, a picture says "12 of 12 households came", if you made every flip in
   time. Press Enter for the next wedding.

If you never touch the lever, the picture says "0 of 12 households came" within a minute, and geese
have all the seats.

## The rules

### The chutes

Each envelope is for one household. Four households share each house and its mailbox, so that even a
long game has a different household on every envelope. A chute carries a ribbon in the color of each
house that it leads to.

Envelopes are posted into the incoming chute, which ends at the **first gate**. Holding the lever
swings the white gates right, and the black ones, which are mounted in reverse, left. Letting go
swings them all back. An envelope takes the side that a gate is on in the millisecond that it
arrives. A flip in that very millisecond is too late.

An envelope is **on course** while the lever can still take it straight to its house, and a
**stray** once it has taken a wrong gate. Some chutes end at a **spring**, which throws an envelope
up a **loop** and back to the first gate. Each envelope gets one such second chance. At its next
spring it falls through to the goose or the goat.

An envelope spends exactly each chute's time in it, and stops only to wait in a loop. It lands in
exactly one mailbox, and is **delivered** if that's its own, even after a loop.

### Batches

A **batch** is one wedding's invitations, in one order and timing. Each wedding has 100 of these,
called **shuffles**, and the page picks one at random.

A **cue** is an instant at which an envelope reaches a gate on its way straight home, and so needs
the lever held or let go. The **perfect run** meets every cue of a batch, and delivers everything
with no loop. The **flip time** is the least time that a wedding allows between two cues that need
opposite things. From the first wedding to the last, it's 800, 650, 550, 450 and 400 ms.

In every batch:

- There's a perfect run, which has no cue in the first second, and the flip time for every flip.
- Each of the wedding's households has one envelope.
- At least three envelopes are in flight, counting the incoming chute, until the last is posted.
- The post quickens. Take the gaps between invitations in fours, counting back from the end, so that
  the first group may have fewer. Each group's average is shorter than that of the group before it,
  and the last four gaps average at most nine tenths of what the first three do. Single gaps are
  uneven, to leave room for the flips.

### Second chances

When a spring throws an envelope up, it's given its **turn**, which is the instant at which it will
reach the first gate again. The turn adds cues that lead it home from there, so it's on course
again. A turn is the earliest millisecond, no sooner than the loop would bring it there, that's fair
in both these ways:

1. It's at least the flip time from every other arrival at the first gate. That counts each
   invitation's first, posted yet or not, and every turn already given.
2. Each of its cues is at least the flip time from every cue that needs the opposite. That counts
   those of the perfect run and of every turn already given, even if their envelopes have since gone
   astray.

If two envelopes reach springs in the same millisecond, the one posted first gets its turn first. A
turn never changes, so an envelope may leave before one that has waited longer. The post doesn't
slow down to make room, and a looped envelope may briefly cover another.

An envelope keeps its speed, and spends any time to spare in its loop's **tray**, which is never
full. The tray is about halfway round, and at least a second before the first gate. It shows the
next three to leave, with the first in front, and counts the others. Its front place is in the loop
itself, so an envelope that has no wait passes over the one that's lying there. The card counts a
waiting envelope as To go.

The **express** service opens in the millisecond that the last invitation first reaches the first
gate. Both loops' signs then read EXPRESS until the next batch, even in a perfect run. An envelope
that's thrown up in that millisecond or later goes round either loop at an even speed in 3000 ms, at
every wedding, and may overtake one that was thrown up earlier, which keeps its own speed. In all
else it's like any looped envelope. So an express may be late, since it waits in the tray for a fair
turn, however long that takes.

### Hints

A ring closes on each envelope's next gate as it gets near, and **hints** say what the next two
gates need. The Hints button turns off the words, for a harder game, and leaves the rings. An
envelope that's on course always gets its rings and hints.

An envelope that goes wrong at the first gate can still be steered to a spring at its next, unless
it has already looped. That gate gets a hint and a ring only if it's at least the flip time, before
or after, from every gate where an envelope on course needs the opposite. Exactly the flip time is
enough. A gate counts if its envelope was on course as it got there, even if it went wrong there,
but the gates that it then never reaches don't. A stray that has to give way gets no hint even once
the other has passed, though you may still rescue it unaided.

So whatever mistakes you've made, a hint that reverses the one before it stands as the next hint for
at least the flip time.

### The result

Once every envelope has landed, the **seating picture** replaces the chutes. Each invited household
has one place, at its own house's table, and no other has any. It sits there if its invitation was
delivered, and otherwise whoever got the invitation does. The seal beside a stranger is that of the
house that got it.

An invitation that was delivered after a loop has a wavy postmark on its place card, and the picture
says how many "came by second post", if any did.

Every wedding is open from the start. Delivering at least three quarters of a batch offers the next,
if there is one. The browser remembers your best result at each wedding, and your settings.

### The controls

- To hold the lever, hold Space, or press on the lever or the chutes with a finger or the mouse's
  left button, whatever its other buttons do. A fingertip whose center is on either presses nothing
  else.
- A press on the chutes ends when the seating picture replaces them, and any other hold goes on. So
  that a late flip can't dismiss the picture, Space never presses a button, and nor does a touch on
  the picture.
- Enter presses the card's main button, unless you've tabbed to another control.
- A second finger can tap any enabled button while the first goes on holding the lever. A finger
  that slides off a button, or that lay on it while it was disabled, doesn't press it.
- Escape pauses, and so does hiding the tab or leaving the window. A pause stops every envelope, and
  its wait. Carry on gives you a countdown.
- You have to pause before you start over or choose a wedding, so that no single press throws away
  your batch. Those buttons are disabled while it runs, countdown included, until the seating
  picture appears.
- Watch a perfect run has the page play your batch, and then you can try the same one. The lever is
  yours again as soon as the seating picture appears.
- A flip, a delivery and a wrong landing each have their own sound, unless Sound is off.

### The clock

All the times here are on the game's clock. A press or a release counts at the millisecond that it
was made, even between two frames, so the game is the same on a fast screen and a slow one. But the
clock never goes back, so one that the browser reports after a later frame counts from that frame.
If the page stalls for over a tenth of a second, the envelopes wait for it, even if a key is held.

### The window

On a phone, the weddings, the chutes, the card and the lever show together, down to a window 553
pixels high. Nothing overlaps, and the lever is at least 44 pixels high. Where room is short, the
title, the card and the lever's panel get smaller. Next the title moves down to the help, which may
be below the edge. Only then do the chutes shrink, to no less than 300 pixels wide.

On a laptop, Hints and Sound show too, and the help's sentences may run below the edge. The two
buttons are above the sentences in any window that's wider than it's high, and at least 480 pixels
high.

## How the rules are checked

    stet prove --thorough             # proves the claims
    stet test --thorough --scripts    # runs the tests, some of them in Chromium

### Proved

These hold whatever the player does, by the game's clock. No proof says what the page draws, or
which buttons it shows.

- **The chutes.** The lever throws every gate, and only the instant of arrival counts. Each envelope
  takes its chutes' times, loops once at most, and lands in one mailbox. None is lost, copied, or
  left circling or waiting for ever.
- **Batches.** A search proposes each batch, for its wedding's own chutes and flip time, and the
  page checks it every time. The check accepts only a batch that has the perfect run described
  above, never invites a household twice, keeps three in flight, and quickens from group to group.
  It refuses only one that breaks one of its rules. The flip time starts at 800 ms, falls at each
  wedding, and is never under 400.
- **Meeting the cues.** A player who meets the perfect run's cues delivers everything, whatever they
  do in between. One who meets those of the turns too loses no envelope that the cues lead home, and
  has the flip time for each flip, however many are waiting.
- **Second chances.** Each turn is the first fair millisecond, is given in the right order, never
  changes, and has cues that lead its envelope home. The express opens when it should, never at the
  start, and takes its 3000 ms, apart from any wait. A tray's order leaves out no envelope that's
  lying there, and none leaves from behind another.
- **The result.** The places, who sits in them, the postmarks and their count, the headline, the
  Delivered and Astray counts and the offer of the next wedding all go by where the envelopes
  landed, as the rules say.
- **The clock.** It never goes back, or over a tenth of a second past the last frame. The same flips
  give the same turns and landings at any frame rate. While the player is sorting, a press or a
  release brings the envelopes up to date before it moves the lever. That last proof relies on
  Stet's experimental model of a page.

### Only tested

- **Batches.** The search finds all 500, and each can be won while being 199 ms early or late on
  every flip. Each invites the whole wedding, has no idle cue, and ends a tenth quicker than it
  began.
- **Second chances.** The tests cover when an envelope lies in its tray, and how it moves round a
  loop. With the lever never moved, no wait in the 500 is as long as a minute. The proofs only say
  that a wait ends, and the page would stop at one of over 49 days.
- **Hints.** In all 500, following them wins, and rescues any one envelope that's sent from its
  second gate into a spring, with the flip time for every flip. On a perfect run they're exactly the
  coming cues. After random mistakes, they follow the rules above, lose no envelope that's on
  course, and agree with the proofs about which those are. They rely on two facts about the five
  weddings, which have their own tests: every chute from a gate takes at least the flip time, and no
  two strays need opposite things within it.
- **The controls and the clock.** The tests cover each control above, the sounds and the saved
  results. They check that the clock keeps real time, and that keys, the mouse and a finger count at
  the right millisecond, even on a busy page and whatever was clicked before.
- **What's drawn.** The tests read back the chutes, the gates' arrows, the signs, the trays, the
  hints, the card and the seating picture. After every event, they check that the tangle on show is
  the one being played, that the lever follows the player except in a watched run, and that nobody
  is seated too soon.
- **The window.** Everything fits in every phase at 375 by 553, 360 by 640 and 390 by 664, and with
  the settings at 1366 by 657, 1280 by 720 and 1280 by 600. Many other sizes are tried before the
  start, with the settings from 900 by 540. At 375 by 553, the trays cover no gate, hint or incoming
  post, when empty at every wedding, and with 11 waiting at the Castle.

### Not checked

- Stet's pages are experimental, and this one has only been tried in Chromium.
- No screen reader has been tried.
- No real phone has been tried, so all the touches were Chromium's emulated ones.
- Nothing checks the sounds' pitch and loudness, or waking them on a phone that has suspended them.

## The code

It's all in site/src, with each file's tests and styles beside it. `stet release` writes the site to
site/dist. The scripts in test/ drive the built site in Chromium, for what a page test can't do, and
need Python 3.10 or later.

| Part | Files |
|-|-|
| The proved rules | tangle, envelope, cues, batch, express, falling, turns, traffic, round, turnout, stopwatch |
| Other plain logic | guests, weddings, layout, curve, routes, scheduler, arrivals, trays |
| State | game, frames, shuffles, saved, sound |
| The post room | board, machine, post, hints, mailboxes, emblems, animals |
| The wedding | seating, venue, people |
| The controls | app, lever, pointers, fingers, desk, picker, help |
| Helpers for the tests | samples.tests, slips.tests, playing.tests |
| Tests of the window's sizes | fitting.tests |

The page uses Stet's look and icons. It leaves out widgets/shortcuts, which doesn't hear a key being
let go; widgets/tabs, whose arrow keys would throw away a batch in play; and widgets/dialog, since
the chutes and the lever have to stay usable during a pause.
