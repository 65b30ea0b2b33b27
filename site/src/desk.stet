// The card beside the machine, which says how the batch is going and what to do next.
import icons { Icon }
import ./game

pub view Desk() {
  <section class="desk light" aria-label="This batch">
    <h2>{game.wedding.title}</h2>
    <Tally/>
    <div class="buttons">
      <MainButton/>
      if game.phase is :paused {
        <button on.click={start_over()}><Icon name={icons.rotate_ccw}/>"Start over"</button>
      }
    </div>
  </section>
}

fn start_over() {
  game.choose(game.wedding)
  Window.focus("main-button")
}

view Tally() {
  live delivered = game.current.delivered_count()
  live astray = game.current.astray_count()

  <dl class="tally">
    <div><dt>"Delivered"</dt><dd>"{@delivered}"</dd></div>
    <div><dt>"Astray"</dt><dd>"{@astray}"</dd></div>
    <div><dt>"To go"</dt><dd>"{game.current.envelopes.size - @delivered - @astray}"</dd></div>
  </dl>
}

table main_label(phase: game.Phase) -> Str {
  :ready                => "Start sorting"
  :sorting or :resuming => "Pause"
  :paused               => "Carry on"
  :finished             => "Sort again"
}

// One button serves every phase, so that it keeps the focus and Enter always works.
view MainButton() {
  fn press() {
    match game.phase {
      :ready => game.start()
      :sorting | :resuming => game.pause()
      :paused => game.resume()
      :finished => start_over()
    }
  }

  <button id="main-button" class="primary" autofocus on.click={press()}>
    <Icon name={if game.is_running { icons.pause } else { icons.play }}/>
    {main_label(game.phase)}
  </button>
}
