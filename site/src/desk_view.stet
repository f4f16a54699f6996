// An editor's first screen: the verses that are on offer to their publisher.
import calls { Seen }
import icons { Icon }
import widgets/dialog
import widgets/toasts
import ../../share/batch { some_turn_has_ended }
import ../../src/desk { Offer, OnDesk }
import ../../src/journey { Note }
import ./parts { Empty, TurnMeter }
import ./ticking { Tick, TickBar }
import ./verse_card { VerseCard }
import ./waiting { RequestDialog }
import ./wording

const tick = 1s

// A tick belongs to one turn, so it doesn't carry over to a second look.
fn turn_key(item: OnDesk) -> (Text, Int) { (item.offer.id, item.offer.earlier_looks) }

pub view DeskView(publisher: Str) {
  live shown = Server.desk.offers()

  // How old the server's last answer will be at the next tick, so that no verse is dropped late.
  var age = tick

  // The monotonic clock may stop while a device sleeps, and the other can be set back.
  task count_age {
    restart on @shown

    (heard, heard_at) = (Clock.monotonic(), Clock.now())
    loop {
      @age = max(Clock.monotonic() - heard, Clock.now() - heard_at) + tick
      await sleep(tick)
    }
  }

  fn is_current(item: OnDesk) -> Bool { @age <= item.show_for }

  var ticks: List<(Text, Int)> = []
  var is_passing = false
  live offers = @shown?.offers else []
  live in_view = @offers.filter(item => is_current(item)).map(turn_key)
  live ticks_in_view = @ticks.filter(it => @in_view.has(it))

  task drop_stale_ticks {
    restart on @offers

    @ticks.retain(it => @offers.any(item => turn_key(item) == it))
    if @ticks.is_empty() { @is_passing = false }
  }

  fn pass_ticked(seen: Seen<List<Offer>>, note: Note) {
    await Server.desk.pass_several(seen, note) catch error {
      if error.code == "changed_elsewhere" { fail calls.invalid(some_turn_has_ended) }
      fail error
    }

    toasts.show("You've passed on {wording.verses(seen.value.size)}.")
    (@ticks, @is_passing) = ([], false)
  }

  <title>"On offer"</title>
  <header>
    <hgroup>
      <h1>"On offer to {publisher}"</h1>
      <p>"No other publisher can see these while they're with you."</p>
    </hgroup>
  </header>
  if @shown is some(on_desk) {
    if on_desk.offers.is_empty() {
      <Empty icon={icons.inbox} title="Nothing to read just now">
        <p>"When it's your turn with a verse, it will be here, and we'll email you."</p>
      </Empty>
    } else if not on_desk.offers.any(item => is_current(item)) {
      <Empty icon={icons.refresh_cw} title="Checking what's still on offer">
        <p>"A turn may have ended, so offers are hidden until this page can reach the studio."</p>
      </Empty>
    }
    if not @in_view.is_empty() {
      <TickBar ticks={@ticks_in_view} shown={@in_view} on.change={@ticks = value}>
        <button
          disabled={@ticks_in_view.is_empty()}
          on.click={(@ticks, @is_passing) = (@ticks_in_view, true)}
        >
          if @ticks_in_view.is_empty() {
            "Pass on several…"
          } else {
            "Pass on {wording.verses(@ticks_in_view.size)}…"
          }
        </button>
      </TickBar>
    }
    <div class="offers">
      // Each turn gets a card of its own, so no open question carries over to a second look.
      for item in on_desk.offers key turn_key(item) {
        <OfferCard item={item} now={on_desk.now} is_current={is_current(item)}>
          <Tick
            ticks={@ticks_in_view}
            item={turn_key(item)}
            title={item.offer.title}
            on.change={@ticks = value}
          />
        </OfferCard>
      }
    </div>
  }
  if @is_passing {
    <PassSeveral
      ticked={@offers.filter(item => @ticks.has(turn_key(item)))}
      in_view={@in_view}
      on.pass={await pass_ticked(value.0, value.1)}
      on.close={@is_passing = false}
    />
  }
}

// An offer that isn't known to be current draws nothing, but keeps a half-written note. That
// happens in a background tab too, which doesn't ask the server. `children` is its tick.
view OfferCard(item: OnDesk, now: Moment, is_current: Bool, children: view()) {
  live offer = item.offer
  live decision = calls.deciding_on(@offer)
  var is_passing = false
  var note = ""

  task withdraw_questions {
    run while not is_current

    ask_to_buy.stop()
    ask_to_extend.stop()
  }

  // If the verse goes first, the page quotes the unanswered question. So the title is in the
  // detail.
  action ask_to_buy() {
    skip if running

    question: Text = "Buy this verse for {wording.dollars(@offer.price)}?"
    detail: Text = "“{@offer.title}” will be yours. A purchase can't be undone."
    if await dialog.confirm(question, detail, accept: "Buy it") { buy() }
  }

  action buy() {
    skip if running

    title = copy @offer.title
    await Server.desk.buy(@decision.seen)
    toasts.show("“{title}” is yours. It's with your purchases.", kind: :success)
  }

  action ask_to_extend() {
    skip if running

    until = wording.deadline(item.ends + 24h * @offer.extra_days)
    detail: Text =
      "You'll have until {until} to decide on “{@offer.title}”. A turn can be extended only once."
    if await dialog.confirm("Extend your turn?", detail, accept: "Extend it") { extend() }
  }

  action extend() {
    skip if running

    await Server.desk.extend(@decision.seen)
  }

  if @is_passing {
    <PassDialog
      offer={@offer}
      is_current={is_current}
      draft={edit @note}
      on.pass={
        await Server.desk.pass(@decision.seen, value)
        toasts.show("You've passed, and the verse has left your desk.")
      }
      on.close={@is_passing = false}
    />
  }
  if not is_current { return }
  <article class="offer" aria-label={@offer.title}>
    <VerseCard
      title={@offer.title}
      occasion={@offer.occasion}
      text={@offer.text}
      writer={item.writer}
    />
    <span class="corner">children()</span>
    <div>
      <TurnMeter starts={@offer.starts} ends={item.ends} now={now}/>
      <p class="until">
        "Yours until {wording.deadline(item.ends)}"
        if item.is_extended { " · Extended" }
      </p>
    </div>
    <div class="row decisions">
      <button class="primary" on.click={ask_to_buy()}>
        "Buy for {wording.dollars(@offer.price)}"
      </button>
      <button on.click={@is_passing = true}>"Pass"</button>
      if not item.is_extended {
        <button class="ghost end" on.click={ask_to_extend()}>
          <Icon name={icons.calendar_plus}/>
          "Extend {wording.days(@offer.extra_days)}"
        </button>
      }
    </div>
  </article>
}

// This goes with its card, unless a pass is on its way. Then only the title does.
view PassDialog(offer: Offer, is_current: Bool, edit draft: Text, on.pass: Note, on.close) {
  live is_waiting = Server.desk.pass.pending.any(call => call.args.seen.value.id == offer.id)

  fn pass(note: Note) { await on.pass(note) }

  if not is_current and not @is_waiting { return }
  <RequestDialog label="Pass" is_waiting={@is_waiting} on.close={on.close()}>
    <form on.submit={await pass(form)}>
      <hgroup>
        <h2>
          if is_current { "Pass on “{offer.title}”?" } else { "Pass on this verse?" }
        </h2>
        <p>"Your turn ends at once, and you won't be able to see the verse or buy it."</p>
      </hgroup>
      <div>
        <label>
          "A note for the writer, if you like" <textarea name="note" value={edit @draft}></textarea>
        </label>
      </div>
      <footer>
        <button type="button" on.click={on.close()}>"Keep it for now"</button>
        <button class="primary">"Pass on it"</button>
      </footer>
    </form>
  </RequestDialog>
}

// If a turn ends while this is open, its title goes and the next press is refused. As a card does,
// this keeps a half-written note while there's nothing that it may show.
view PassSeveral(
  ticked: List<OnDesk>,
  in_view: List<(Text, Int)>,
  on.pass: (Seen<List<Offer>>, Note),
  on.close,
) {
  // A colleague's extension reorders the desk, and is no reason to refuse.
  live offers = ticked.map(item => item.offer).sorted_by(offer => offer.id[..])
  live decision = calls.deciding_on(@offers)
  live is_waiting = not Server.desk.pass_several.pending.is_empty()
  var draft = ""

  fn pass(note: Note) { await on.pass((@decision.seen, note)) }

  if not ticked.any(item => in_view.has(turn_key(item))) and not @is_waiting { return }
  <RequestDialog label="Pass on several" is_waiting={@is_waiting} on.close={on.close()}>
    <form on.submit={await pass(form)}>
      <hgroup>
        <h2>"Pass on {wording.verses(ticked.size)}?"</h2>
        <p>"Your turns end at once, and you won't be able to see these verses or buy them."</p>
      </hgroup>
      <ul class="titles">
        for item in ticked key turn_key(item) {
          <li>
            if in_view.has(turn_key(item)) {
              {item.offer.title}
            } else {
              <em>"One whose turn may have ended"</em>
            }
          </li>
        }
      </ul>
      <div>
        <label>
          "A note to go with each, if you like"
          <textarea name="note" value={edit @draft}></textarea>
        </label>
      </div>
      <footer>
        <button type="button" on.click={on.close()}>"Keep them for now"</button>
        <button class="primary">"Pass on them"</button>
      </footer>
    </form>
  </RequestDialog>
}
