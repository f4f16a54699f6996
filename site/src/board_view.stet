// A writer's first screen: where each verse is, and when it will run out of buyers. An admin sees
// the whole studio's here.
import icons { Icon }
import locale
import extra/data_table { Column, DataTable, FilterOption }
import ../../src/board { Row, TurnMark }
import ../../src/tracking { Outcome, Status }
import ./batch_dialog { BatchDialog }
import ./parts { Empty, StatusBadge }
import ./ticking { Tick, TickBar }
import ./verse_card { VerseLabel }
import ./wording

// The ids of the verses that are ticked for a batch. They outlast a visit to another screen.
var ticks: List<Text> = []

fn can_tick(row: Row) -> Bool { row.is_mine and row.status is :draft | :out_of_buyers }

pub view BoardView(is_admin: Bool) {
  live shown = Server.board.rows()
  var is_sending = false

  task drop_stale_ticks {
    restart on @shown

    rows = @shown else return
    @ticks.retain(id => rows.any(row => row.id == id and can_tick(row)))
  }

  <title>"Verses"</title>
  <header>
    <hgroup>
      <h1>
        if is_admin { "The studio's verses" } else { "Your verses" }
      </h1>
      <p>"Where each one is, and when it runs out of buyers if nobody decides."</p>
    </hgroup>
    <a class="button primary" href="/verses/new"><Icon name={icons.plus}/>"New verse"</a>
  </header>
  if @shown is some(rows) {
    if rows.is_empty() {
      <Empty icon={icons.feather} title="No verses yet">
        <p>"Write one, line up the publishers who should see it, and send it out."</p>
        <p>"Each has it alone for a set number of days, and then it goes to the next."</p>
      </Empty>
    } else {
      <Totals rows={rows}/>
      <VerseTable rows={rows} shows_writer={is_admin} on.send={@is_sending = true}/>
      <Legend/>
    }
  }
  if @is_sending {
    <BatchDialog
      ids={@ticks}
      on.untick={
        @ticks.retain(id => id != value)
        @is_sending = not @ticks.is_empty()
      }
      on.sent={(@ticks, @is_sending) = ([], false)}
      on.close={@is_sending = false}
    />
  }
}

view Totals(rows: [Row]) {
  <dl class="stats">
    for status in Status.all key status {
      verses = rows.filter(row => row.status == status)
      <div>
        <dt>{wording.status_label(status)}</dt>
        <dd>"{verses.size}"</dd>
        <dd class="muted">
          "{wording.dollars(verses.sum(row => row.price))} "
          if status is :sold { "earned" } else { "asked" }
        </dd>
      </div>
    }
  </dl>
}

fn columns(shows_writer: Bool) -> List<Column> {
  statuses = Status.all.map(it => FilterOption { value: it.name, label: wording.status_label(it) })
  var all: List<Column> = [
    data_table.column("title", "Verse", also_shows: ["text", "occasion"]),
    data_table.column("status", "Status", options: statuses),
    data_table.column("publisher", "Where it is"),
    data_table.column("line_up", "Line-up", cell_class: "wide-only", has_data: false),
    data_table.column("runs_out", "Runs out"),
    data_table.column("price", "Price"),
  ]

  if shows_writer {
    all.insert(1, data_table.column("writer", "Writer", filter: true))
  }

  all
}

view VerseTable(rows: List<Row>, shows_writer: Bool, on.send) {
  live shown_columns = columns(shows_writer)
  live table =
    data_table.table(rows, row => row.id, @shown_columns, default_sort: "status,runs_out")

  live has_ticks = rows.any(can_tick)

  if @has_ticks {
    <TickBar
      ticks={@ticks}
      shown={@table.page.filter(row => can_tick(row.record)).map(row => row.id)}
      on.change={@ticks = value}
    >
      <button class="primary" disabled={@ticks.is_empty()} on.click={on.send()}>
        <Icon name={icons.send}/>
        if @ticks.is_empty() { "Send a batch…" } else { "Send {wording.verses(@ticks.size)}…" }
      </button>
    </TickBar>
  }
  <DataTable table={@table} label="Verses">
    view cell(row, field) {
      match field {
        "title" => <div class="titled" class.indented={@has_ticks and not can_tick(row)}>
          if can_tick(row) {
            <Tick ticks={@ticks} item={row.id} title={row.title} on.change={@ticks = value}/>
          }
          <VerseLabel occasion={row.occasion} text={row.text}>
            <a class="row-link" href="/verses/{row.id}">{row.title}</a>
          </VerseLabel>
        </div>
        "status" => <StatusBadge status={row.status}/>
        "publisher" => <Whereabouts row={row}/>
        "line_up" => <Beads turns={row.turns}/>
        "runs_out" => if row.runs_out is some(at) {
          <span class="runs-out">{locale.moment_date(at)}</span>
        }
        "price" => "{wording.dollars(row.price)}"
        else => "{@table.cell_text(row, field)}"
      }
    }
  </DataTable>
}

view Whereabouts(row: Row) {
  live day = row.turn_ends.map(at => locale.moment_date(at)) else ""

  <div class="two-lines where">
    match row.status {
      :on_offer => { <span>{row.publisher}</span> <small>"Until {@day}"</small> }
      :sold => {
        <span>{row.publisher}</span> <small>"Bought {@day}"</small>
      }
      :out_of_buyers => { <span>"With its writer"</span> <small>"Since {@day}"</small> }
      :draft => {
        <span>"With its writer"</span> <small>"Not sent out yet"</small>
      }
    }
  </div>
}

// A bead for each turn, in order.
view Beads(turns: [TurnMark]) {
  <div class="beads" role="img" aria-label={turns.map(describe).join(". ")}>
    for i, turn in turns key i {
      <span class="bead {turn.outcome.name}" data-tip={describe(turn)}></span>
    }
  </div>
}

view Legend() {
  <p class="legend wide-only" aria-hidden="true">
    <span><span class="bead"></span>"Turn over"</span>
    <span><span class="bead reading"></span>"Has it now"</span>
    <span><span class="bead waiting"></span>"Waiting"</span>
    <span><span class="bead bought"></span>"Bought it"</span>
  </p>
}

fn describe(turn: TurnMark) -> Text { "{turn.publisher} {verb_for(turn.outcome)}" }

table verb_for(outcome: Outcome) -> Str {
  :passed  => "passed"
  :ran_out => "ran out of time"
  :bought  => "bought it"
  :reading => "has it"
  :waiting => "is waiting"
}
