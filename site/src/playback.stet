// The moment of the preview that's on show.
import ./desk
import ./units { seconds_per_tick, ticks_per_minute }

pub table Speed | times: Int {
  slow          | 15
  usual         | 60
  fast          | 240
}

// It's in ticks, with a fraction so that the machines move smoothly. The page opens partway
// through, when there's more to see than a field of corn.
var wanted = F64(18 * ticks_per_minute)

pub var is_playing = false
pub var speed = Speed.usual

pub live position = min(@wanted, F64(desk.preview.end()))
pub live tick = @position.floor().to_int_clamped(0, desk.preview.end())
pub live fraction = @position - F64(@tick)
pub live now = desk.preview.at(@tick)

// The harvest a tick later, whose activities are what the machines are doing now.
pub live next = desk.preview.at(min(@tick + 1, desk.preview.end()))

pub fn seek(to: Int) {
  @is_playing = false
  @wanted = F64(to.clamp(0, desk.preview.end()))
}

pub fn toggle() {
  if not @is_playing and @tick == desk.preview.end() { @wanted = 0.0 }
  @is_playing = not @is_playing
}

pub fn set_speed(chosen: Speed) { @speed = chosen }

task play {
  run while @is_playing

  var last_frame = await Window.next_frame()
  while @tick < desk.preview.end() {
    frame = await Window.next_frame()

    // A hidden tab gets no frames, and shouldn't jump ahead when it's shown again.
    seconds = min(frame - last_frame, 250.0) / 1000.0
    last_frame = frame
    @wanted = @position + seconds * F64(@speed.times) / F64(seconds_per_tick)
  }

  @is_playing = false
}
