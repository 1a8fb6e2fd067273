// Buttons that have the grasshopper make a steady stroke by itself, or help her to make one.
import icons { Icon }
import ../state/player { Direction }

pub view Transport() {
  <div class="transport">
    <PlayButton direction={:backward} label="Backward"/>
    <PlayButton direction={:forward} label="Play"/>
    <button class="practice" on.click={player.start_practice()}>
      <Icon name={icons.sparkles}/>"Practice"
    </button>
    <div class="pace">
      <Icon name={icons.snail}/>
      <input
        type="range"
        aria-label="Speed of the steady stroke"
        min="-66"
        max="24"
        step="3"
        value={player.pace}
        on.input={player.set_pace(value)}
      />
      <Icon name={icons.rabbit}/>
    </div>
  </div>
}

view PlayButton(direction: Direction, label: Str) {
  <button class="play-{direction.name}" on.click={player.play_or_stop(direction)}>
    if player.playing == direction {
      <Icon name={icons.square}/>
      "Stop"
    } else {
      <Icon name={if direction is :forward { icons.play } else { icons.rewind }}/>
      {label}
    }
  </button>
}
