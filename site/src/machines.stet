// The machines as they look from above. Each faces east, and its grain shows how full it is.
import math { pi }
import ./combine { Activity }
import ./scene { Pose }

fn placed(pose: Pose, size: F64) -> Text {
  "translate({pose.x.to_fixed(1)} {pose.y.to_fixed(1)}) rotate({pose.degrees.to_fixed(0)}) scale({size})"
}

// Its origin is the middle of the header's front edge.
pub view CombineShape(pose: Pose, size: F64, fullness: F64, is_unloading: Bool) {
  <g class="machine combine" transform={placed(pose, size)}>
    <path class="tires" d="M-20-12h11v24h-11zM-37-10h8v20h-8z"/>
    <rect class="body" x="-40" y="-8" width="35" height="16" rx="3"/>
    <path
      class="header"
      d="M-7-15h4l4 2.5-4 2.5 4 2.5-4 2.5 4 2.5-4 2.5 4 2.5-4 2.5 4 2.5-4 2.5 4 2.5-4 2.5h-4z"
    />
    <rect class="cab" x="-14" y="-5" width="6" height="10" rx="1.5"/>
    <rect class="bin" x="-32" y="-6" width="16" height="12" rx="1"/>
    <rect class="grain" x="-32" y="-6" width={16.0 * fullness} height="12" rx="1"/>
    <path class="spout" class.out={is_unloading} d="M-18-7v-23"/>
  </g>
}

// Its origin is the tractor's nose, which is level with the header when it's under the spout.
pub view CartShape(pose: Pose, size: F64, fullness: F64) {
  <g class="machine cart" transform={placed(pose, size)}>
    <path class="tires" d="M-26-12h13v24h-13zM-2-9h7v18h-7zM9-7h5v14h-5z"/>
    <rect class="body" x="-3" y="-4.5" width="19" height="9" rx="2"/>
    <rect class="cab" x="-2" y="-5" width="7" height="10" rx="1.5"/>
    <rect class="body" x="-33" y="-10" width="27" height="20" rx="3"/>
    <rect class="bin" x="-31" y="-8" width="23" height="16" rx="1.5"/>
    <rect class="grain" x="-31" y="-8" width={23.0 * fullness} height="16" rx="1.5"/>
  </g>
}

pub view TruckShape(pose: Pose, fullness: F64) {
  <g class="machine truck" transform={placed(pose, 1.0)}>
    <rect class="body" x="14" y="-6" width="13" height="12" rx="3"/>
    <rect class="cab" x="20" y="-5" width="3" height="10" rx="1"/>
    <rect class="trailer" x="-26" y="-7" width="39" height="14" rx="1.5"/>
    <rect class="bin" x="-24" y="-5" width="35" height="10"/>
    <rect class="grain" x="-24" y="-5" width={35.0 * fullness} height="10"/>
  </g>
}

// A combine's number, which turns red and says why when the combine has stopped.
pub view CombineTag(pose: Pose, size: F64, number: Int, activity: Activity) {
  live text = match activity {
    :full => "{number + 1} · Full"
    :stopped_to_unload => "{number + 1} · Stopped"
    else => "{number + 1}"
  }

  live width = 11.0 + 6.0 * F64(@text.char_count())

  // It goes on the right of the combine, where it can't hide the cart.
  live angle = pose.degrees * pi / 180.0
  live x = pose.x - @angle.cos() * 20.0 * size - @angle.sin() * (15.0 * size + 11.0)
  live y = pose.y - @angle.sin() * 20.0 * size + @angle.cos() * (15.0 * size + 11.0)

  <g
    class="tag"
    class.stopped={activity.is_stop}
    transform="translate({@x.to_fixed(1)} {@y.to_fixed(1)})"
  >
    <rect x={-@width / 2.0} y="-8.5" width={@width} height="17" rx="8.5"/>
    <text y="4">{@text}</text>
  </g>
}
