# One Lever, Every Chute

Wedding invitations tumble through a tangle of mail chutes, and your one lever flips every gate at
once. Send each to the house that has its seal, and then see who turns up: the people you invited,
strangers in false mustaches, or a goose. There are five weddings, of about a minute each.

It's a web page of HTML and SVG, written in Stet. Stet's pages are experimental, and this one has
only been tried in Chromium.

    stet run --watch                  # serves the page
    stet prove --thorough             # proves the rules
    stet test --thorough --scripts    # runs the tests, some of them in Chromium
    stet release                      # writes the site to site/dist

## Playing

- **Hold Space,** or press on the lever or the chutes. White gates swing right, and black ones, which
  are mounted in reverse, swing left. Let go and they all swing back.
- **Follow the ribbons.** A chute carries the color of each house that it leads to.
- **Enter** presses the main button, unless you've tabbed to another control.
- **Escape** pauses, and so does leaving the window.
- **A second finger** can tap any enabled button, and the first goes on holding the lever. A finger
  that slides off a button, or that lay on it while it was disabled, doesn't press it.
- **Pause first to start over, or to choose a wedding.** Those buttons are disabled while your own
  batch is running, countdown included, until the seating picture appears.
- **Watch a perfect run** has the page play your batch, and then you can try the same one. The lever
  is yours again as soon as the seating picture appears.
- **Hints** say what the next two gates need. Turn them off for a harder game.
- In the seating picture, the seal beside a stranger is that of the house that got the invitation.

The browser remembers your settings, and your best result at each wedding.

On a phone, the weddings, the chutes, the card and the lever show together, down to a window 553
pixels high. Where that takes more room than there is, the title, the card and the lever's panel get
smaller. Next the title moves down to the help, which may be below the edge. Only then do the chutes
shrink, to no less than 300 pixels wide.

On a laptop, Hints and Sound show with them, and the help's sentences may run below the edge. The two
buttons are above the sentences in any window that's wider than it's high, and at least 480 pixels high.

## Second chances

When a spring throws an envelope up, it's given its **turn**: the instant at which it will reach the
first gate again. That's the earliest millisecond, no sooner than its loop would bring it there, at
which both of these hold:

1. It's at least the wedding's flip time from every other arrival at the first gate: each
   invitation's first, posted yet or not, and every turn already given.
2. On its way straight home from there, it reaches each gate at least the flip time from every cue
   that needs the opposite. That counts all the cues of the perfect run, and those of every turn
   already given, even if their envelopes have since gone astray.

If two reach springs in the same millisecond, the one posted first gets its turn first. A turn never
changes, so an envelope may leave before one that has waited longer.

- The envelope keeps its speed, and spends any time that it has to spare in its loop's tray, which is
  never full. A tray shows the next three to leave it, express or not, with the first in front, and
  counts the others.
- A waiting envelope counts as To go, and the seating picture waits for it. A pause stops its wait.
- Rings and hints treat an envelope that has a turn as on course, until it takes a wrong gate.
- A rescued invitation counts as delivered. Its place card has the wavy postmark, and the picture
  says how many "came by second post", if any did.

### Hints for a stray

An envelope that goes wrong at the first gate can still be steered to a spring at its next. That gate
gets a hint and a ring only if it's at least the flip time from every gate where an envelope on course
needs the opposite, before it or after it. Exactly the flip time is enough. Otherwise it gets neither,
even once the other envelope has passed, though a player may still try the rescue unaided.

- A gate counts if its envelope was on course as it got there, even if it went wrong there. The gates
  that it then never reaches don't count.
- Envelopes on course keep all their hints. After any slips, a hint that reverses the one before it
  stands as the next hint for at least the flip time.

### The express

The express service opens in the millisecond that the batch's last invitation first reaches the first
gate. From then on both loops' signs read EXPRESS, in a watched perfect run too, until the next batch.

- An envelope that a spring throws up in that millisecond, or later, goes by express. It goes round
  either loop at an even speed in 3000 ms, at every wedding, and on from the first gate as usual.
- An express may be late, to keep its turn fair. Its turn is 3000 ms after it reached the spring if
  that meets the two conditions above. Otherwise it waits in the tray for its first fair moment,
  however long that takes.
- In all else it's like any looped envelope. At its second spring it still drops to the goose or the
  goat.
- An envelope that was thrown up earlier keeps its speed and its turn, and an express may overtake it.

## The rules

A **cue** is an instant at which an envelope reaches a gate on its way straight home, and so needs the
lever held or let go. The perfect run has cues, and each turn adds more. An envelope is **on course**
if the cues still lead it home. The **flip time** is the least time that a wedding allows between two
cues that need opposite things.

### Proved, whatever the player does

Gates and chutes:

- The lever throws every gate, and a reversed gate goes the other way.
- An envelope takes the side that its gate is on at the millisecond that it arrives. An earlier or a
  later flip doesn't turn it.
- An envelope spends exactly each chute's time in it, and never stops, except once in a tray.
- Every envelope lands in exactly one mailbox, after one loop at most. None is lost, copied, or left
  circling or waiting for ever.
- At least three envelopes are in flight, counting those in the incoming chute, from the start until
  the last is posted.
- A player who has the lever right at each cue of the perfect run delivers everything, whatever they
  do in between.

Second chances, by express or not:

- A turn is the first millisecond that meets the two conditions under Second chances, and it never
  changes. If two envelopes reach springs together, the one posted first gets its turn first.
- Once a spring has thrown an envelope up, the cues of its turn lead it home.
- A tray's order leaves out no envelope that's lying there, and none leaves from behind another.
  Working out when each one lies there, and drawing them, are only tested.
- A player who meets every cue loses no envelope that's on course, and has the flip time for each
  flip, however many are waiting. The hints, and so the time to steer a stray to a spring, are
  only tested.
- The express service is open exactly when every invitation has reached the first gate, and never at
  the start. An envelope that's thrown up from then on goes round in 3000 ms, and any other in the
  usual time. Either may also have to wait in the tray for its turn.

The result:

- Each invited household has exactly one place in the seating picture, at its own house's table, and
  no other household has any. It sits there exactly when its invitation landed at its own house.
  Otherwise whoever got the invitation does.
- The Delivered and Astray counts, and the picture's headline, go by where the envelopes landed.
- A place is marked as by second post exactly when its invitation looped and then got home. The
  picture's note counts those, and there's no note if there are none.
- Delivering at least three quarters of a batch earns the offer of the next wedding, if there is one.
  Delivering fewer doesn't.

The game's clock:

- The same flips at the same times on that clock give the same turns and landings, on a fast screen
  or a slow one.
- While the player is sorting, a press or a release brings the envelopes up to date before it moves
  the lever, even between two frames. This proof relies on Stet's experimental model of a page.
- The clock never goes back, and never gets over a tenth of a second past the last frame.

**What these proofs leave out.** Every time above is a time on the game's clock. That this clock keeps
pace with real time, and that a press moves the lever at the moment when it was really made, are only
tested. So is all that the page shows, including the hints, the trays and which buttons are offered.

### Checked on every batch

A search proposes each batch, and a check accepts or refuses it as the page runs. It's proved that in
any batch that it accepts:

- The cues lead every envelope straight home, with no loop, so a perfect run exists.
- No cue comes in the first second, and there's the flip time for every flip. That's 800 ms at the
  first wedding, less at each later one, and never under 400.
- Each envelope is for a different household.
- The post quickens. Take the gaps between invitations in groups of four, counting back from the end,
  so that the first group may have fewer. Each group's average is shorter than that of the group
  before it. By how much is only tested (below). Single gaps are uneven, to leave room for the flips.

It's also proved that the check refuses only a batch that breaks one of its rules, and that a
wedding's batch is made for that wedding's own chutes and flip time.

### Only tested

- That the search finds a batch. Each wedding has 100 shuffles, and a test wins all 500 while being
  199 ms early or late on every flip. In each, the whole wedding is invited, and no cue is idle.
- That every batch ends at least a tenth quicker than it began: the last four gaps between invitations
  average at most nine tenths of what the first three average. A test measures all 500.
- That keys, the mouse and a finger reach the rules with the right time, to the millisecond. The test
  browser draws a frame at each step, so these tests skip frames by way of the Frames port.
- That each press and release counts at its own time on a busy page, whatever was clicked before.
- That the clock keeps time, and that pausing, starting over and Enter work.
- That no single press, by mouse, finger or keyboard, throws away your batch while it's running.
- That a button answers a second finger's tap once, just as it does a single finger's. The touches are
  Chromium's emulated ones, and no real phone was tried.
- That a fingertip whose center is on the chutes or the lever holds it and presses nothing else, all
  round their edges, and that one on the seating picture doesn't choose a wedding.
- That each kind of hold lasts through every phase of the game, and that the mouse's main button holds
  the lever, whatever its other buttons do.
- That hiding the tab, or losing the focus to another window, pauses the game.
- That following the hints wins all 500 shuffles, and that on a perfect run they're exactly the coming
  cues. After random slips, they lose no envelope that's still on course, or that has a turn.
- That in all 500, after random slips, the hints are exactly those that Hints for a stray gives, and
  each one that reverses the last stands for the flip time. That relies on two facts about the five
  weddings, which are tested too: every chute from a gate takes at least the flip time, and no two
  strays need opposite things within it.
- That in all 500, the hints rescue any one envelope that's sent from its second gate into a spring,
  and lose no other, with the wedding's flip time for every flip.
- That waits are of a sensible length. With the lever never moved, none in the 500 is as long as a
  minute. The proofs only say that a wait ends, and the page would stop at one of over 49 days.
- That an envelope keeps its speed round a loop, and lies still in the tray for just its wait, at
  least a second before the first gate. That a tray shows the next three in order, and counts the rest.
- That an express is drawn going round at an even speed, and in its tray if it has to wait. That the
  signs change in the millisecond that the service opens, and change back for a new batch.
- That the trays cover no gate, hint or incoming post at 375 by 553: empty at every wedding, and with
  11 waiting at the Castle.
- That a flip, a delivery and a stray each start their own sound, unless Sound is off.
- The saved results, and what's drawn: the chutes, the gates' arrows, the tallies and the seating
  picture, with its postmarks.
- That everything fits, with no overlap and with a lever at least 44 pixels high: in every phase at
  375 by 553, 360 by 640 and 390 by 664, and before the start in a range of other windows.
- That Hints and Sound fit too: in every phase at 1366 by 657, 1280 by 720 and 1280 by 600, and before
  the start in a range of wide windows from 900 by 540.
- After every event in every page test: that the tangle on show is the one being played, that the
  lever follows the player's grip except in the course of a watched perfect run, and that nobody is
  seated before the batch is over.

### Not checked

- The sounds' pitch and loudness, and waking them on a phone that has suspended them.

## Where the brief was silent

- Four households share each house and its mailbox. That lets a long batch have a different household
  on every envelope.
- Each envelope gets one second chance. At its next spring it falls through to the goose or the goat.
- A perfect run needs no loop. The post doesn't come more slowly to make room for rescues, and a
  looped envelope may briefly cover another.
- A tray is about halfway round its loop. Its front place is in the loop itself, so an envelope that
  has no wait passes over the one that's lying there.
- A flip in the very millisecond of an arrival is too late. One that the browser reports after a
  later frame counts from that frame.
- If the page stalls for over a tenth of a second, the envelopes wait for it, even if a key is held.
- A press on the chutes ends when the seating picture replaces them. Any other hold goes on.
- Space never presses a button, so that a late flip can't dismiss the seating picture.
- Every wedding is open from the start. Delivering three quarters of a batch offers the next one.

## The code

It's all in site/src, with each file's tests and styles beside it. The scripts in test/ drive the built
site in Chromium, for what a page test can't do, and need Python 3.10 or later.

| Part | Files |
|-|-|
| The proved rules | tangle, envelope, cues, batch, turns, traffic, round, turnout, stopwatch |
| Other plain logic | guests, weddings, layout, curve, routes, scheduler, arrivals, trays |
| State | game, frames, shuffles, saved, sound |
| The post room | board, machine, post, hints, mailboxes, emblems, animals |
| The wedding | seating, venue, people |
| The controls | app, lever, fingers, desk, picker, help |

The page uses Stet's look and icons. It leaves out widgets/shortcuts, which doesn't hear a key being
let go; widgets/tabs, whose arrow keys would throw away a batch in play; and widgets/dialog, since
the chutes and the lever have to stay usable during a pause.
