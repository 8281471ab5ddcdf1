// The buttons that play the preview, and its clock.
import icons { Icon }
import ./desk
import ./playback { Speed }
import ./words

pub view Transport() {
  <div class="transport">
    <button class="icon ghost" aria-label="Back to the start" on.click={playback.seek(0)}>
      <Icon name={icons.skip_back}/>
    </button>
    <button class="primary play" on.click={playback.toggle()}>
      if playback.is_playing {
        <Icon name={icons.pause}/>
        "Pause"
      } else {
        <Icon name={icons.play}/>
        "Play"
      }
    </button>
    <time class="clock">
      "{words.exact_time(desk.farm, playback.tick)} "
      <small>{words.half_of_day(desk.farm, playback.tick)}</small>
    </time>
    <div class="segmented" role="group" aria-label="Speed">
      for speed in Speed.all {
        <button
          class="small"
          aria-pressed={speed == playback.speed}
          on.click={playback.set_speed(speed)}
        >
          "{speed.times}×"
        </button>
      }
    </div>
  </div>
}
