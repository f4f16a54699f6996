// Where a writer arranges the publishers who are still waiting, and sends the verse out. Each step
// is saved as it's made.
import calls
import icons { Icon }
import extra/sortable { Sortable }
import widgets/dialog
import ../../src/line_up
import ../../src/publishers { Listed }
import ../../src/tracking { Stop, Tracked }
import ../../src/verses { Plan }
import ./line_up_parts { AddButton, Candidates, PublisherName, RemoveButton }
import ./stop_row { StopRow }
import ./wording

pub view LineUpEditor(verse: Tracked, waiting: List<Stop>) {
  live id = verse.plan.id
  live publishers = Server.publishers.list()

  // A row that has been dropped stays in its new place while the move is being saved.
  live shown = {
    var rows = copy waiting
    for call in Server.line_up.move.pending {
      if call.args.id == @id {
        move_row(edit rows, call.args.publisher_id, call.args.next_id)
      }
    }

    rows
  }

  <div class="line-up">
    <hgroup>
      <h3>"Next in line"</h3>
      <p>{advice(verse, waiting.size)}</p>
    </hgroup>
    <Sortable
      items={@shown}
      id={stop => stop.publisher_id}
      name={stop => stop.publisher}
      label="Next in line"
      on.move={Server.line_up.move(@id, value.id, value.before)}
    >
      view row(stop) {
        <StopRow stop={stop} now={verse.now}/>
        <RemoveButton
          publisher={stop.publisher}
          on.click={await Server.line_up.remove(@id, stop.publisher_id)}
        />
      }
    </Sortable>
    if @publishers is some(all) {
      <Unread verse={verse} publishers={all}/>
      <FreePublishers verse={verse} publishers={all}/>
    }
    if verse.status is not :on_offer and waiting.first() is some(first) {
      <SendButton plan={verse.plan} first={first.publisher}/>
    }
  </div>
}

fn move_row(edit rows: List<Stop>, publisher_id: Str, next_id: Text?) {
  row = rows.remove(rows.find_where(it => it.publisher_id == publisher_id) else return)
  rows.insert(rows.find_where(it => it.publisher_id == next_id) else rows.size, row)
}

fn advice(verse: Tracked, waiting_count: Int) -> Str {
  match (verse.status is :on_offer, waiting_count) {
    (true, 0) => "Nobody is waiting, so the verse comes back to you if this turn ends with no sale."
    (true, _) => "You can change the order until a publisher's turn begins."
    (false, 0) => "Choose who should see it, starting with your first choice."
    (false, _) => "Drag to change the order. The dates are for a verse that's sent out now."
  }
}

// A publisher can lose its last editor after it has been lined up.
view Unread(verse: Tracked, publishers: [Listed]) {
  for stop in verse.stops if stop.outcome is :reading | :waiting key stop.publisher_id {
    if publishers.any(it => it.id == stop.publisher_id and not it.has_editors) {
      <p class="alert unread">
        "{stop.publisher} has no editor who can sign in, so nobody there can read this verse."
      </p>
    }
  }
}

view FreePublishers(verse: Tracked, publishers: [Listed]) {
  live in_line = verse.stops.filter(stop => stop.outcome is :reading | :waiting)
  live free = publishers.filter(publisher => {
    not publisher.profile.is_paused and not @in_line.any(stop => stop.publisher_id == publisher.id)
  })

  <Candidates publishers={publishers}>
    for publisher in @free {
      <AddButton
        publisher={publisher.profile.name}
        data-tip={if not publisher.profile.wants.is_blank() { publisher.profile.wants }}
        on.click={await Server.line_up.add(verse.plan.id, publisher.id)}
      >
        <PublisherName
          publisher={publisher}
          has_seen_it={verse.stops.any(stop => stop.publisher_id == publisher.id)}
        />
      </AddButton>
    }
  </Candidates>
}

view SendButton(plan: Plan, first: Str) {
  live decision = calls.deciding_on(plan)

  action send() {
    skip if running

    terms = copy plan.details.terms
    offer: Text =
      "They'll have {wording.days(terms.days)} to buy it for {wording.dollars(terms.price)}."
    detail: Text = "{offer} You can't edit it or take it back while a publisher has it."
    if await dialog.confirm("Send it to {first}?", detail, accept: "Send it out") {
      await Server.line_up.send_out(@decision.seen)
    }
  }

  <button class="primary send" on.click={send()}><Icon name={icons.send}/>"Send to {first}"</button>
}
