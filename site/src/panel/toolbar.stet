import icons { Drawing, Icon }
import ../commands { Order }
import ../play
import ../sound

pub view Toolbar() {
  <div class="toolbar">
    <Tool order={:pause} label="Pause" icon={icons.pause} is_on={play.session.phase == :paused}/>
    <Tool order={:hurry} label="Hurry" icon={icons.fast_forward} is_on={play.session.is_hurrying}/>
    <Tool order={:back} label="Back" icon={icons.rewind} is_idle={not play.can_get_help}/>
    <Tool order={:ask} label="Ask" icon={icons.message_circle} is_idle={not play.can_get_help}/>
    <Tool order={:restart} label="Restart" icon={icons.rotate_ccw}/>
    <Tool
      order={:sound}
      label="Mute"
      icon={if sound.is_on { icons.volume_2 } else { icons.volume_x }}
      is_on={not sound.is_on}
    />
    <Tool order={:days} label="Days" icon={icons.calendar_days}/>
    <Tool order={:help} label="Help" icon={icons.circle_question_mark}/>
  </div>
}

// `is_on` is none unless the tool is a switch. An idle tool isn't disabled, since it would lose the
// focus.
view Tool(order: Order, label: Str, icon: Drawing, is_on: Bool? = none, is_idle: Bool = false) {
  <button class="ghost" class.idle={is_idle} aria-pressed={is_on} on.click={commands.obey(order)}>
    <Icon name={icon}/>{label}
  </button>
}
