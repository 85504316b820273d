// The controls for playing the morning, and for winding its clock.
import icons { Icon }
import ../game
import ../morning
import ../rules/puzzle { clock_time }

pub view ClockBar() {
  <div class="clock-bar">
    <button class="primary" on.click={morning.play_or_pause()}>
      <Icon name={if morning.phase == :playing { icons.pause } else { icons.play }}/>
      match morning.phase {
        :planning => "Play the morning"
        :playing => "Pause"
        :paused => "Resume"
      }
    </button>
    <button
      class="icon"
      aria-label="Skip to the end"
      data-tip="Skip to the end"
      disabled={morning.phase == :planning}
      on.click={morning.skip_to_end()}
    >
      <Icon name={icons.skip_forward}/>
    </button>
    <input
      type="range"
      aria-label="Clock"
      aria-valuetext={clock_time(morning.minute)}
      min="0"
      max={game.puzzle.deadline}
      value={morning.minute}
      on.input={morning.wind_to(value)}
    />
    <span role="timer">{clock_time(morning.minute)}</span>
  </div>
}
