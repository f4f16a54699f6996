// Small pieces that several screens draw.
import icons { Icon }

// What a list shows while it has no rows.
pub view Empty(icon: icons.Drawing, title: Str, children: view()) {
  <div class="empty">
    <Icon name={icon}/>
    <h2>{title}</h2>
    children()
  </div>
}
