// The controls along the bottom of the slate.
import icons { Icon }
import ./rules/land { Bank }
import ./visit { Pace }

pub view Tray() {
  <div class="tray">
    <div class="group" role="group" aria-label="Hurry the days">
      <button class="pause" on.click={visit.toggle_pause()}>
        if visit.is_paused {
          <Icon name={icons.play}/>"Play"
        } else {
          <Icon name={icons.pause}/>"Pause"
        }
      </button>
      for pace in Pace.all {
        <button
          aria-pressed={pace == visit.pace and not visit.is_paused}
          on.click={visit.set_pace(pace)}
        >
          {pace.label}
        </button>
      }
    </div>
    <div class="group" role="group" aria-label="Meddle">
      <button class="rain" on.click={visit.gather_cloud()}>
        <Icon name={icons.cloud_rain}/>"Rain cloud"
      </button>
      for bank in Bank.all {
        <button class="clover" on.click={visit.scatter_clover(bank)}>
          <Icon name={icons.clover}/>"Clover {bank.name}"
        </button>
      }
    </div>
  </div>
}
