// Each window has an icon as well as a color, so that nobody has to tell them apart by color alone.
import icons { Drawing, Icon }
import ./rules/circuit { Desk }

fn icon(desk: Desk) -> Drawing {
  match desk {
    :photo => icons.camera
    :tax => icons.coins
    :health => icons.heart_pulse
    :records => icons.archive
    :notary => icons.feather
  }
}

// A round badge for use inside an <svg>, 32 units wide and centered on the origin.
pub view Emblem(desk: Desk, is_inked: Bool) {
  <g class="emblem desk-{desk.name}" class.inked={is_inked}>
    <title>{desk.title}</title>
    <circle r="15"/>
    <Icon name={icon(desk)} x="-9" y="-9" width="18" height="18"/>
  </g>
}
