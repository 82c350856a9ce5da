// The controls along the bottom of the slate, and the page's keys.
import icons { Icon }
import widgets/shortcuts
import ./rules/land { Bank }
import ./visit { Pace }

pub type Control = pause | hurry(Pace) | rain(Bank) | clover(Bank) | nudge

const commands: List<shortcuts.Command<Control>> = [
  shortcuts.Command { id: :pause, label: "Stop or start time", keys: "p" },
  shortcuts.Command { id: :hurry(:amble), label: "A year in three minutes", keys: "1" },
  shortcuts.Command { id: :hurry(:trot), label: "A year in a minute", keys: "2" },
  shortcuts.Command { id: :hurry(:gallop), label: "A year in 18 seconds", keys: "3" },
  shortcuts.Command { id: :rain(:west), label: "Water the left bank, and the ford", keys: "q" },
  shortcuts.Command { id: :rain(:east), label: "Water the right bank, and the ford", keys: "r" },
  shortcuts.Command { id: :clover(:west), label: "Tempt goats to the left bank", keys: "w" },
  shortcuts.Command { id: :clover(:east), label: "Tempt goats to the right bank", keys: "e" },
  shortcuts.Command { id: :nudge, label: "Nudge this goat into a new sum", keys: "t" },
]

var listener = shortcuts.Listener()

pub fn press_key(event: KeyEvent) {
  control = @listener.press(event, commands) else return

  // A second pause would undo the first, and a second nudge would start the goat's errand over.
  if event.repeat and control is :pause | :nudge { return }
  operate(control)
}

fn operate(control: Control) {
  match control {
    :pause => visit.toggle_pause()
    :hurry(pace) => visit.set_pace(pace)
    :rain(bank) => visit.aim_cloud(bank)
    :clover(bank) => visit.scatter_clover(bank)
    :nudge => visit.nudge_watched()
  }
}

pub view Tray() {
  <div class="tray">
    <div class="group" role="group" aria-label="Hurry the days">
      <Button control={:pause} class="pause">
        if visit.is_paused {
          <Icon name={icons.play}/>"Play"
        } else {
          <Icon name={icons.pause}/>"Pause"
        }
      </Button>
      for pace in Pace.all {
        <Button control={:hurry(pace)} aria-pressed={pace == visit.pace and not visit.is_paused}>
          {pace.label}
        </Button>
      }
    </div>
    <div class="group meddle" role="group" aria-label="Meddle">
      for bank in Bank.all {
        <Button control={:rain(bank)} class="rain">
          <Icon name={icons.cloud_rain}/>"Rain {bank.name}"
        </Button>
      }
      for bank in Bank.all {
        <Button control={:clover(bank)} class="clover">
          <Icon name={icons.clover}/>"Clover {bank.name}"
        </Button>
      }
    </div>
  </div>
}

pub view Button(control: Control, children: view(), ...button) {
  live command = commands.first_where(listed => listed.id == control)

  <button
    data-tip={@command?.label}
    data-tip-keys={@command?.keys.upper_ascii()}
    on.click={operate(control)}
    ...
  >
    children()
  </button>
}
