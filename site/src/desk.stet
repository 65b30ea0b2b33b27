// The card beside the machine, which says how the batch is going and what to do next.
import ./game
import ./turnout

table Command | label: Str {
  start       | "Start sorting"
  pause       | "Pause"
  resume      | "Carry on"
  start_over  | "Start over"
  again       | "Sort again"
  next        | "Next wedding"
  watch       | "Watch a perfect run"
  take_over   | "My turn"
}

// The main button and the other one.
table commands(phase: game.Phase, is_demo: Bool, may_move_on: Bool) -> (Command, Command) {
  :ready                | _     | _     => (:start, :watch)
  :sorting or :resuming | false | _     => (:pause, :start_over)
  :sorting or :resuming | true  | _     => (:pause, :take_over)
  :paused               | false | _     => (:resume, :start_over)
  :paused               | true  | _     => (:resume, :take_over)
  :finished             | true  | _     => (:take_over, :watch)
  :finished             | false | true  => (:next, :again)
  :finished             | false | false => (:again, :watch)
}

live offered = commands(game.phase, game.is_demo, turnout.may_move_on(game.current, game.wedding))

fn run(command: Command) {
  match command {
    :start => game.start()
    :pause => game.pause()
    :resume => game.resume()
    :start_over | :again => game.choose(game.wedding)
    :next => game.choose(game.wedding.next() else game.wedding)
    :watch => game.start_demo()
    :take_over => game.rewind()
  }

  Window.focus("main-button")
}

pub fn press_main_button() { run(@offered.0) }

pub view Desk() {
  <section class="desk light" aria-label="This batch">
    <h2>{game.wedding.title}</h2>
    <Tally/>
    <div class="buttons">
      // One button serves every phase, so that it keeps the focus.
      <button id="main-button" class="primary" autofocus on.click={press_main_button()}>
        {@offered.0.label}
      </button>
      <button disabled={game.is_batch_locked} on.click={run(@offered.1)}>{@offered.1.label}</button>
    </div>
  </section>
}

view Tally() {
  live delivered = game.current.delivered_count()
  live astray = game.current.astray_count()

  <dl class="tally">
    <div><dt>"Delivered"</dt><dd>"{@delivered}"</dd></div>
    <div><dt>"Astray"</dt><dd>"{@astray}"</dd></div>
    <div><dt>"To go"</dt><dd>"{game.current.envelopes.size - @delivered - @astray}"</dd></div>
  </dl>
}
