// One publisher's turn with a verse, whether it's over, running or still to come.
import icons { Icon }
import locale
import ../../src/tracking { Outcome, Stop }
import ./parts { TurnMeter }
import ./wording

pub view StopRow(stop: Stop, now: Moment) {
  <div class="stop {stop.outcome.name}">
    <span class="mark"><Icon name={icon_for(stop.outcome)}/></span>
    <div>
      <strong>{stop.publisher}</strong>
      <small>
        {describe(stop)}
        if stop.is_extended { " · Extended" }
      </small>
      if stop.outcome is :reading {
        <TurnMeter starts={stop.starts} ends={stop.ends} now={now}/>
      }
      if not stop.note.is_blank() { <q>{stop.note}</q> }
    </div>
  </div>
}

fn describe(stop: Stop) -> Text {
  match stop.outcome {
    :passed => "Passed on {wording.deadline(stop.ends)}"
    :ran_out => "Ran out of time on {wording.deadline(stop.ends)}"
    :bought => "Bought it on {wording.deadline(stop.ends)}"
    :reading => "Has it until {wording.deadline(stop.ends)}"
    :waiting =>
      "{locale.moment_date(stop.starts, :month_and_day)} to {locale.moment_date(stop.ends)}"
  }
}

table icon_for(outcome: Outcome) -> icons.Drawing {
  :passed  => icons.x
  :ran_out => icons.timer_off
  :bought  => icons.check
  :reading => icons.eye
  :waiting => icons.hourglass
}
