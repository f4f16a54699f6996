// Small pieces that several screens draw.
import icons { Icon }
import ../../src/tracking { Status }
import ./wording

// What a list shows while it has no rows.
pub view Empty(icon: icons.Drawing, title: Str, children: view()) {
  <div class="empty">
    <Icon name={icon}/>
    <h2>{title}</h2>
    children()
  </div>
}

pub view StatusBadge(status: Status) {
  <span
    class="badge"
    class.primary={status is :on_offer}
    class.warning={status is :out_of_buyers}
    class.success={status is :sold}
  >
    {wording.status_label(status)}
  </span>
}
