// How to play, and the settings.
import icons { Icon }
import ./pointers { leave_focus_alone }
import ./saved

pub view Help() {
  <section class="help" aria-label="How to play">
    <ul>
      <li>
        <Icon name={icons.mail}/>
        <span>"Steer each invitation along its ribbon, to the house that has its seal."</span>
      </li>
      <li>
        <Icon name={icons.split}/>
        <span>
          "Holding throws the "
          <b>"white"</b>
          " gates right. The "
          <b>"black"</b>
          " ones are mounted in reverse."
        </span>
      </li>
      <li>
        <Icon name={icons.repeat}/>
        <span>"A spring gives a stray one more try. The second time, the animals get it."</span>
      </li>
      <li>
        <Icon name={icons.inbox}/>
        <span>"In a loop, a stray waits in the tray until you have time to steer it home."</span>
      </li>
      <li>
        <Icon name={icons.zap}/>
        <span>"Once the incoming post runs out, strays loop by express."</span>
      </li>
    </ul>
    <div class="settings" on.mousedown={leave_focus_alone(event)}>
      <button aria-pressed={saved.shows_hints} on.click={saved.toggle_hints()}>
        <Icon name={if saved.shows_hints { icons.lightbulb } else { icons.lightbulb_off }}/>
        "Hints"
      </button>
      <button aria-pressed={saved.has_sound} on.click={saved.toggle_sound()}>
        <Icon name={if saved.has_sound { icons.volume_2 } else { icons.volume_x }}/>
        "Sound"
      </button>
    </div>
  </section>
}
