// The buttons along the sill, and their keys. Z's button is in a notice.
import icons { Icon }
import widgets/shortcuts
import ../tools/stroke { Tool }
import ./controls { Command }

table Button | label: Str      | keys: Str | icon: icons.Drawing | command: Command {
  poppy      | "Poppy"         | "1"       | icons.flower_2      | :choose(:sow(:poppy))
  barley     | "Barley"        | "2"       | icons.wheat         | :choose(:sow(:barley))
  cornflower | "Cornflower"    | "3"       | icons.flower        | :choose(:sow(:cornflower))
  water      | "Water"         | "4"       | icons.droplet       | :choose(:bury(:water))
  nitrogen   | "Nitrogen"      | "5"       | icons.sparkle       | :choose(:bury(:nitrogen))
  phosphorus | "Phosphorus"    | "6"       | icons.gem           | :choose(:bury(:phosphorus))
  stone      | "Stone"         | "7"       | icons.stone         | :choose(:stone)
  pull       | "Pull up"       | "8"       | icons.shovel        | :choose(:pull)
  look       | "Look"          | "9"       | icons.search        | :choose(:look)
  pause      | "Pause"         | "p"       | icons.pause         | :pause
  hurry      | "Fast forward"  | "f"       | icons.fast_forward  | :hurry
  wild       | "New wild bed"  | ""        | icons.dices         | :wild_bed
  bare       | "New empty bed" | ""        | icons.eraser        | :empty_bed
  herbarium  | "Herbarium"     | "h"       | icons.book_open     | :herbarium
  help       | "Help"          | "?"       | icons.info          | :help
}

pub live commands = Button.all
    .filter(button => button.keys != "")
    .map(button => shortcuts.Command { id: button.command, label: button.label, keys: button.keys })
  + [shortcuts.Command { id: Command.put_back, label: "Put it back", keys: "z" }]

pub table hint(tool: Tool) -> Str {
  :sow(:poppy)       => "Press to sow a poppy, which drives one taproot deep."
  :sow(:barley)      => "Press to sow barley, which lets down a fan of roots."
  :sow(:cornflower)  => "Press to sow a cornflower, whose roots roam wide."
  :bury(:water)      => "Press or drag to bury water. It spreads and sinks."
  :bury(:nitrogen)   => "Press or drag to bury nitrogen. It creeps slowly."
  :bury(:phosphorus) => "Press or drag to bury phosphorus. It stays put."
  :stone             => "Press on bare soil for a stone, or drag for a wall."
  :pull              => "Press on a plant or a stone to take it out."
  :look              => "Scroll or pinch to zoom. Press a root to see whose it is."
}

pub view Toolbar() {
  <div class="toolbar">
    <Group label="Sow" buttons={[:poppy, :barley, :cornflower]}/>
    <Group label="Bury" buttons={[:water, :nitrogen, :phosphorus, :stone]}/>
    <Group label="Tend" buttons={[:pull, :look]}/>
    <Group label="Garden" buttons={[:pause, :hurry, :wild, :bare, :herbarium, :help]}/>
  </div>
}

view Group(label: Str, buttons: [Button]) {
  <div role="group" aria-label={label}>
    for button in buttons {
      <button
        class="tint-{button.name}"
        aria-label={button.label}
        aria-pressed={controls.is_on(button.command)}
        data-tip={button.label}
        data-tip-keys={button.keys.upper_ascii()}
        on.click={controls.run(button.command)}
      >
        <Icon name={button.icon}/>
        if button.command is :choose(_) | :herbarium { <span>{button.label}</span> }
      </button>
    }
  </div>
}
