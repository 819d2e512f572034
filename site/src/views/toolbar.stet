import icons { Icon }
import ../focus
import ../panels
import ../presses
import ../saved

pub view Toolbar() {
  <button class="ghost" on.click={panels.open_gallery(presses.of_click(event))}>
    <Icon name={icons.paw_print}/>"Creatures"
  </button>
  <Toggle label="Hints" is_on={saved.settings.has_hints} on.toggle={saved.toggle_hints()}>
    <Icon name={if saved.settings.has_hints { icons.pencil } else { icons.pencil_off }}/>
  </Toggle>
  <Toggle label="Sound" is_on={saved.settings.has_sound} on.toggle={saved.toggle_sound()}>
    <Icon name={if saved.settings.has_sound { icons.volume_2 } else { icons.volume_x }}/>
  </Toggle>
}

view Toggle(label: Str, is_on: Bool, on.toggle, children: view()) {
  <button
    class="ghost"
    aria-label={label}
    aria-pressed={is_on}
    on.click={
      on.toggle()

      // Someone who came here by the keyboard keeps their place.
      if event.click_count > 0 { focus.main_button() }
    }
  >
    children()
    <span class="wide-only">{label}</span>
  </button>
}
