// A game in which one lever flips every gate in a tangle of mail chutes.
import ./board { Board }
import ./desk { Desk, press_main_button }
import ./fingers { listen_to_fingers }
import ./frames { EveryFrame, Frames }
import ./game
import ./help { Help }
import ./lever { Lever }
import ./picker { Picker }
import ./pointers { Holdable, TouchTarget }
import ./round { Round }
import ./seating { Seating }
import ./shuffles { AnyShuffle, Shuffles }
import ./stopwatch { Stopwatch }
import ./turnout { headline }

// No handler, even one that's added later, moves the clock or the lever except by way of these. The
// last three move the lever only in a demo, or while the clock is stopped.
claim never uses Round.advance except [game.catch_up]
claim never uses Stopwatch.note_frame except [game.sort]

claim never uses Round.set_lever except [game.set_grip, game.load, game.sort, game.pause_when_away]

with Frames = EveryFrame {}, Shuffles = AnyShuffle {}

view Page() {
  // A click that misses the controls leaves the focus here. If nothing had it, these handlers would
  // get copies of the keys' events, which are stamped with the time that they were copied.
  <main
    class="dark"
    tabindex="-1"
    on.mount={listen_to_fingers()}
    on.keydown={press_key(event)}
    on.keyup={release_key(event)}
  >
    <header>
      <h1>"One Lever, " <em>"Every Chute"</em></h1>
    </header>
    <Picker/>
    if game.phase == :finished {
      <TouchTarget class="stage"><Seating sorted={game.current}/></TouchTarget>
    } else {
      <PostRoom/>
    }
    <Desk/>
    <Lever/>
    <Help/>
    <p class="sr-only" role="status">
      if game.phase == :finished { {headline(game.current)} }
    </p>
  </main>
}

view PostRoom() {
  <Holdable surface={:chutes} class="stage pressable" class.running={game.is_running}>
    <Board key={game.wedding} layout={game.wedding.layout()}/>
    if game.phase == :sorting and game.is_demo { <p class="banner">"Watching a perfect run"</p> }
    if game.phase == :ready { <p class="banner">"Send each seal to its house"</p> }
    if game.phase == :paused { <p class="banner">"Paused"</p> }
    if game.phase == :resuming { <p class="banner">"Ready in {game.countdown}"</p> }
  </Holdable>
}

// Space is always the lever, so that it never presses whichever button was clicked last.
fn press_key(event: KeyEvent) {
  match event.key {
    " " => {
      event.prevent_default()
      game.set_grip(:key(event.key), true, event.time_stamp)
    }
    "Enter" if event.repeat => event.prevent_default()
    // A click on the chutes leaves no control with the focus.
    "Enter" if event.target_is_self => {
      event.prevent_default()
      press_main_button()
    }
    "Escape" => game.pause()
    else => return
  }
}

fn release_key(event: KeyEvent) {
  if event.key == " " { event.prevent_default() }
  game.set_grip(:key(event.key), false, event.time_stamp)
}
