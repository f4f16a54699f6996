// Small pieces that several screens draw.
import icons { Icon }
import ../../src/tracking { Status }
import ./wording

// What a list shows while it has no rows.
pub view Empty(icon: icons.Drawing, title: Str, children: view()) {
  <div class="empty">
    <Icon name={icon}/>
    <h2>{title}</h2>
    children()
  </div>
}

// What takes the place of a screen that can't be shown.
pub view Refusal(message: Str) {
  <main class="flow narrow refusal">
    <h1>{message}</h1>
    <p><a class="button primary" href="/">"Back to First Look"</a></p>
  </main>
}

pub view StatusBadge(status: Status) {
  <span
    class="badge"
    class.primary={status is :on_offer}
    class.warning={status is :out_of_buyers}
    class.success={status is :sold}
  >
    {wording.status_label(status)}
  </span>
}

// How much of a turn is left, as a bar and in words.
pub view TurnMeter(starts: Moment, ends: Moment, now: Moment) {
  live left = ends - now
  live percent = (100 * @left.seconds() / max(1, (ends - starts).seconds())).clamp(0, 100)

  <div class="meter" class.urgent={@left < 48h}>
    <span class="track"><span style.width="{@percent}%"></span></span>
    <span class="time-left">{wording.time_left(@left)}</span>
  </div>
}
