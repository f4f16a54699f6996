// Where a writer chooses a saved line-up for the verses that they've ticked, and sends them.
import calls { Seen }
import locale
import widgets/toasts
import ../../src/batches { Previewed, Reason }
import ../../src/publishers { Listed }
import ../../src/saved_line_ups
import ../../src/verses { Plan }
import ./line_up_parts { PublisherName, in_order }
import ./waiting { RequestDialog }
import ./wording

pub view BatchDialog(ids: List<Text>, on.untick: Text, on.sent, on.close) {
  live own = Server.saved_line_ups.list()
  var chosen_id = ""

  <RequestDialog
    label="Send a batch"
    is_waiting={not Server.batches.send.pending.is_empty()}
    on.close={on.close()}
  >
    <div class="stack batch">
      <hgroup>
        <h2>"Send a batch"</h2>
        <p>"The line-up that you choose replaces each verse's own."</p>
      </hgroup>
      if @own?.is_empty() == true {
        <p class="alert">
          <span><a href="/line-ups">"Save a line-up"</a> " first. Your ticks will be kept."</span>
        </p>
      } else {
        <label>
          "Line-up"
          <select value={edit @chosen_id}>
            <option value="">"Choose one"</option>
            for named in @own else [] { <option value={named.id}>{named.line_up.name}</option> }
          </select>
        </label>
      }
      if @chosen_id.is_empty() {
        <footer class="row"><button on.click={on.close()}>"Cancel"</button></footer>
      } else {
        <Preview
          key={@chosen_id}
          line_up_id={@chosen_id}
          ids={ids}
          on.untick={on.untick(value)}
          on.sent={on.sent()}
          on.cancel={on.close()}
        />
      }
    </div>
  </RequestDialog>
}

fn plans(batch: [Previewed]) -> List<Plan> { batch.map(it => it.plan) }

view Preview(line_up_id: Text, ids: List<Text>, on.untick: Text, on.sent, on.cancel) {
  live latest = Server.batches.preview(line_up_id, ids)
  live publishers = Server.publishers.list()
  var shown: List<Previewed> = []
  var refusal = ""
  live faults = @shown.count(it => it.fault is not none)
  live can_confirm = not @shown.is_empty() and @faults == 0
  live problem = if not @refusal.is_empty() {
    copy @refusal
  } else if @faults > 0 {
    "Nothing can be sent until you untick {wording.verses(@faults)}, or choose another line-up."
  } else if @shown.is_empty() {
    @latest.failure?.message else ""
  } else {
    ""
  }

  // The dates and faults are kept fresh, but what the writer would confirm doesn't change under
  // them. If that's out of date, the server refuses it and says why.
  task follow {
    run while @refusal.is_empty() and @publishers is not none
    restart on @latest, @can_confirm

    fresh = @latest else return
    if not @can_confirm or plans(fresh) == plans(@shown) { @shown = fresh }
  }

  action send() {
    skip if running

    count = wording.verses(@shown.size)

    // allow(unchecked-edit): `follow` never lets a refresh change the plans that can be confirmed
    await Server.batches.send(line_up_id, Seen.of(plans(@shown))) catch error {
      if error.kind is not (:invalid | :not_found) { fail error }
      @refusal = error.message
      @shown = []
      return
    }

    toasts.show("You've sent out {count}.", kind: :success)
    await on.sent()
  }

  fn untick(id: Text) {
    @shown.retain(it => it.plan.id != id)
    on.untick(id)
  }

  <ul class="previews">
    // Those with a fault come first, so that they aren't lost in a long batch.
    for verse in @shown.sorted_by(it => it.fault is none) key verse.plan.id {
      <li>
        <VersePreview
          verse={verse}
          publishers={@publishers else []}
          on.untick={untick(verse.plan.id)}
        />
      </li>
    }
  </ul>
  <footer class="row">
    if not @problem.is_empty() {
      <p class="alert danger" role="alert">{@problem}</p>
    } else {
      <small class="muted">
        "You can't edit a verse or take it back while a publisher has it."
      </small>
    }
    <button on.click={on.cancel()}>"Cancel"</button>
    if not @refusal.is_empty() and not ids.is_empty() {
      <button class="primary" on.click={@refusal = ""}>"Preview again"</button>
    } else if not @shown.is_empty() {
      <button class="primary" disabled={not @can_confirm or send.running} on.click={send()}>
        "Send out {wording.verses(@shown.size)}"
      </button>
    }
  </footer>
}

view VersePreview(verse: Previewed, publishers: [Listed], on.untick) {
  live details = verse.plan.details

  <div class="row heading">
    <strong>{@details.title}</strong>
    <span class="end price">{wording.dollars(@details.terms.price)}</span>
  </div>
  <ol class="order" aria-label="Publishers for {@details.title}">
    for publisher in in_order(publishers, verse.plan.waiting) {
      <li><PublisherName publisher={publisher}/></li>
    }
  </ol>
  for left_out in verse.left_out key left_out.publisher_id {
    publisher = publishers.first_where(it => it.id == left_out.publisher_id) else continue
    <small>"{publisher.profile.name} is left out: {describe(left_out.reason)}."</small>
  }
  if verse.fault is some(why) {
    <p class="danger fault">{why}</p>
    <button aria-label="Untick {@details.title}" on.click={on.untick()}>"Untick it"</button>
  } else if verse.runs_out is some(at) {
    <small>"{@details.terms.days}-day turns, running out on {locale.moment_date(at)}."</small>
  }
}

table describe(reason: Reason) -> Str {
  :had_a_turn => "it has had a turn"
  :paused     => "it's paused"
}
