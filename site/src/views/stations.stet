// The controls under each station of the belt.
import icons { Icon }
import ../rules/fence { Fence, Slant }
import ../rules/line { Station }
import ../state/building
import ../state/game
import ../words
import ./braid_view { TrialAngle }
import ./chart_view { ChartButton }
import ./slider { Slider }

pub view Stations() {
  <div class="stations">
    for station, held in game.built.stations key station {
      <div class="station" tabindex="-1">
        if held is some(placed) {
          <Settings station={station} placed={placed}/>
        } else {
          <button
            class="ghost small add-fence"
            aria-label="Add fence {station + 1}"
            on.click={building.set_fence(station, fence.usual)}
          >
            <Icon name={icons.plus}/>
            "Add fence"
          </button>
        }
        <ChartButton station={station}/>
      </div>
    }
    <TrialAngle/>
  </div>
}

view Settings(station: Station, placed: Fence) {
  fn set_slant(degrees: Int) {
    slant = Slant.of(degrees) else return
    building.set_fence(station, Fence { ..placed, slant })
  }

  <button
    class="small flip"
    aria-label="Flip fence {station + 1}"
    data-tip="Steer the other way"
    on.click={building.set_fence(station, placed.flipped())}
  >
    <Icon name={if placed.steer == :down { icons.arrow_down_right } else { icons.arrow_up_right }}/>
    {words.setting(placed)}
  </button>
  <button
    class="ghost small icon"
    aria-label="Remove fence {station + 1}"
    data-tip="Remove"
    on.click={building.set_fence(station, none)}
  >
    <Icon name={icons.x}/>
  </button>
  <Slider
    aria-label="Slant of fence {station + 1}"
    aria-valuetext={words.setting(placed)}
    min={fence.shallowest}
    max={fence.steepest}
    step={fence.notch}
    now={placed.slant}
    on.slide={set_slant(value)}
  />
}
