// The list of weddings, with the player's best at each.
import icons { Icon }
import ./game
import ./saved
import ./weddings { Wedding }

pub view Picker() {
  <nav class="picker" aria-label="Weddings">
    for wedding in Wedding.all { <Choice wedding={wedding}/> }
  </nav>
}

view Choice(wedding: Wedding) {
  live invited = wedding.households().size
  live best = saved.best_at(wedding)

  <button
    class="plain"
    class.perfect={@best == some(@invited)}
    aria-label={wedding.title}
    aria-describedby="best-{wedding.name}"
    aria-current={wedding == game.wedding}
    disabled={game.is_batch_locked}
    on.click={
      game.choose(wedding)
      Window.focus("main-button")
    }
  >
    <Icon name={icon_of(wedding)}/>
    <span class="name">{wedding.title}</span>
    <span class="best" id="best-{wedding.name}">
      if @best is some(best) { "{best}/{@invited}" }
    </span>
  </button>
}

table icon_of(wedding: Wedding) -> icons.Drawing {
  :elopement => icons.bike
  :village   => icons.bell
  :garden    => icons.flower_2
  :castle    => icons.castle
  :royal     => icons.crown
}
