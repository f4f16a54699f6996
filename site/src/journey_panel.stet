// Where a verse is: a sentence, and then each turn that it has had or will have.
import locale
import ../../src/tracking { Stop, Tracked }
import ./line_up_editor { LineUpEditor }
import ./stop_row { StopRow }
import ./wording

pub view JourneyPanel(verse: Tracked) {
  live begun = verse.stops.filter(stop => stop.outcome is not :waiting)
  live waiting = verse.stops.filter(stop => stop.outcome is :waiting)

  <div class="journey">
    <Summary verse={verse} latest={@begun.last()}/>
    if not @begun.is_empty() {
      <ol class="stops" aria-label="Turns so far">
        for i, stop in @begun key i { <li><StopRow stop={stop} now={verse.now}/></li> }
      </ol>
    }
    if verse.is_mine and verse.status is not :sold {
      <LineUpEditor verse={verse} waiting={@waiting}/>
    } else if not @waiting.is_empty() {
      <h3>"Next in line"</h3>
      <ol class="stops" aria-label="Next in line">
        for stop in @waiting key stop.publisher_id {
          <li><StopRow stop={stop} now={verse.now}/></li>
        }
      </ol>
    }
  </div>
}

view Summary(verse: Tracked, latest: Stop?) {
  <hgroup class="summary">
    match (verse.status, latest) {
      (:on_offer, some(stop)) => {
        <h2>"With {stop.publisher} now"</h2>
        if verse.runs_out is some(soonest) and verse.runs_out_at_latest is some(at_latest) {
          <RunsOut at={soonest} at_latest={at_latest}/>
        }
      }
      (:sold, some(stop)) => {
        <h2>"Sold to {stop.publisher}"</h2>
        <p>"They bought it for {wording.dollars(verse.plan.details.terms.price)}."</p>
      }
      (:out_of_buyers, some(stop)) => {
        <h2>"Out of buyers"</h2>
        <p>"It came back on {wording.deadline(stop.ends)}, and no publisher can see it now."</p>
      }
      else => {
        <h2>"Not sent out yet"</h2>
        <p>"No publisher can see it until it's sent out."</p>
      }
    }
  </hgroup>
}

view RunsOut(at: Moment, at_latest: Moment) {
  <p>
    "If nobody decides, it runs out of buyers on "
    <strong>{wording.deadline(at)}</strong>
    ". A pass brings that forward"
    if at_latest > at {
      ", and extensions could put it off until {locale.moment_date(at_latest)}"
    }
    "."
  </p>
}
