// An editor's first screen: the verses that are on offer to their publisher.
import calls
import icons { Icon }
import widgets/dialog
import widgets/toasts
import ../../src/desk { OnDesk }
import ../../src/journey { Note }
import ./parts { Empty, TurnMeter }
import ./verse_card { VerseCard }
import ./wording

const tick = 1s

pub view DeskView(publisher: Str) {
  live shown = Server.desk.offers()

  // How old the server's last answer will be at the next tick, so that no verse is dropped late.
  var age = tick

  // The monotonic clock may stop while a device sleeps, and the other can be set back.
  task count_age {
    restart on @shown

    (heard, heard_at) = (Clock.monotonic(), Clock.now())
    loop {
      @age = max(Clock.monotonic() - heard, Clock.now() - heard_at) + tick
      await sleep(tick)
    }
  }

  fn is_current(item: OnDesk) -> Bool { @age <= item.show_for }

  <title>"On offer"</title>
  <header>
    <hgroup>
      <h1>"On offer to {publisher}"</h1>
      <p>"No other publisher can see these while they're with you."</p>
    </hgroup>
  </header>
  if @shown is some(on_desk) {
    if on_desk.offers.is_empty() {
      <Empty icon={icons.inbox} title="Nothing to read just now">
        <p>"When it's your turn with a verse, it will be here, and we'll email you."</p>
      </Empty>
    } else if not on_desk.offers.any(item => is_current(item)) {
      <Empty icon={icons.refresh_cw} title="Checking what's still on offer">
        <p>"A turn may have ended, so offers are hidden until this page can reach the studio."</p>
      </Empty>
    }
    <div class="offers">
      // Each turn gets a card of its own, so no open question carries over to a second look.
      for item in on_desk.offers key (item.offer.id, item.offer.earlier_looks) {
        <OfferCard item={item} now={on_desk.now} is_current={is_current(item)}/>
      }
    </div>
  }
}

// An offer that isn't known to be current draws nothing, but keeps a half-written note. That
// happens in a background tab too, which doesn't ask the server.
view OfferCard(item: OnDesk, now: Moment, is_current: Bool) {
  live offer = item.offer
  live decision = calls.deciding_on(@offer)
  var is_passing = false
  var note = ""

  task withdraw_questions {
    run while not is_current

    ask_to_buy.stop()
    ask_to_extend.stop()
  }

  // If the verse goes first, the page quotes the unanswered question. So the title is in the
  // detail.
  action ask_to_buy() {
    skip if running

    question: Text = "Buy this verse for {wording.dollars(@offer.price)}?"
    detail: Text = "“{@offer.title}” will be yours. A purchase can't be undone."
    if await dialog.confirm(question, detail, accept: "Buy it") { buy() }
  }

  action buy() {
    skip if running

    title = copy @offer.title
    await Server.desk.buy(@decision.seen)
    toasts.show("“{title}” is yours. It's with your purchases.", kind: :success)
  }

  action ask_to_extend() {
    skip if running

    until = wording.deadline(item.ends + 24h * @offer.extra_days)
    detail: Text =
      "You'll have until {until} to decide on “{@offer.title}”. A turn can be extended only once."
    if await dialog.confirm("Extend your turn?", detail, accept: "Extend it") { extend() }
  }

  action extend() {
    skip if running

    await Server.desk.extend(@decision.seen)
  }

  if not is_current { return }
  <article class="offer" aria-label={@offer.title}>
    <VerseCard
      title={@offer.title}
      occasion={@offer.occasion}
      text={@offer.text}
      writer={item.writer}
    />
    <div>
      <TurnMeter starts={@offer.starts} ends={item.ends} now={now}/>
      <p class="until">
        "Yours until {wording.deadline(item.ends)}"
        if item.is_extended { " · Extended" }
      </p>
    </div>
    <div class="row decisions">
      <button class="primary" on.click={ask_to_buy()}>
        "Buy for {wording.dollars(@offer.price)}"
      </button>
      <button on.click={@is_passing = true}>"Pass"</button>
      if not item.is_extended {
        <button class="ghost end" on.click={ask_to_extend()}>
          <Icon name={icons.calendar_plus}/>
          "Extend {wording.days(@offer.extra_days)}"
        </button>
      }
    </div>
    if @is_passing {
      <PassDialog
        title={@offer.title}
        draft={edit @note}
        on.pass={
          await Server.desk.pass(@decision.seen, value)
          toasts.show("You've passed, and the verse has left your desk.")
        }
        on.close={@is_passing = false}
      />
    }
  </article>
}

view PassDialog(title: Str, edit draft: Text, on.pass: Note, on.close) {
  fn pass(note: Note) { await on.pass(note) }

  <dialog.Dialog aria-label="Pass" on.close={on.close()}>
    <form on.submit={await pass(form)}>
      <hgroup>
        <h2>"Pass on “{title}”?"</h2>
        <p>"Your turn ends at once, and you won't be able to see the verse or buy it."</p>
      </hgroup>
      <div>
        <label>
          "A note for the writer, if you like" <textarea name="note" value={edit @draft}></textarea>
        </label>
      </div>
      <footer>
        <button type="button" on.click={on.close()}>"Keep it for now"</button>
        <button class="primary">"Pass on it"</button>
      </footer>
    </form>
  </dialog.Dialog>
}
