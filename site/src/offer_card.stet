// One verse on an editor's desk, with their three decisions.
import calls
import icons { Icon }
import widgets/dialog
import widgets/toasts
import ../../src/desk { OnDesk }
import ./parts { TurnMeter }
import ./pass_dialog { PassOne }
import ./verse_card { VerseCard }
import ./wording

// An offer that isn't known to be current draws nothing, but keeps a half-written note. That
// happens in a background tab too, which doesn't ask the server. `children` is its tick.
pub view OfferCard(item: OnDesk, now: Moment, is_current: Bool, children: view()) {
  live offer = item.offer
  live decision = calls.deciding_on(@offer)
  var is_passing = false
  var note = ""

  task withdraw_questions {
    run while not is_current

    ask_to_buy.stop()
    ask_to_extend.stop()
  }

  // If the verse goes first, the page quotes the unanswered question. So the title is in the
  // detail.
  action ask_to_buy() {
    skip if running

    question: Text = "Buy this verse for {wording.dollars(@offer.price)}?"
    detail: Text = "“{@offer.title}” will be yours. A purchase can't be undone."
    if await dialog.confirm(question, detail, accept: "Buy it") { buy() }
  }

  action buy() {
    skip if running

    title = copy @offer.title
    await Server.desk.buy(@decision.seen)
    toasts.show("“{title}” is yours. It's with your purchases.", kind: :success)
  }

  action ask_to_extend() {
    skip if running

    until = wording.deadline(item.ends + 24h * @offer.extra_days)
    detail: Text =
      "You'll have until {until} to decide on “{@offer.title}”. A turn can be extended only once."
    if await dialog.confirm("Extend your turn?", detail, accept: "Extend it") { extend() }
  }

  action extend() {
    skip if running

    await Server.desk.extend(@decision.seen)
  }

  if @is_passing {
    <PassOne
      offer={@offer}
      is_current={is_current}
      draft={edit @note}
      on.pass={
        await Server.desk.pass(@decision.seen, value)
        toasts.show("You've passed, and the verse has left your desk.")
      }
      on.close={@is_passing = false}
    />
  }
  if not is_current { return }
  <article class="offer" aria-label={@offer.title}>
    <VerseCard
      title={@offer.title}
      occasion={@offer.occasion}
      text={@offer.text}
      writer={item.writer}
    />
    <span class="corner">children()</span>
    <div>
      <TurnMeter starts={@offer.starts} ends={item.ends} now={now}/>
      <p class="until">
        "Yours until {wording.deadline(item.ends)}"
        if item.is_extended { " · Extended" }
      </p>
    </div>
    <div class="row decisions">
      <button class="primary" on.click={ask_to_buy()}>
        "Buy for {wording.dollars(@offer.price)}"
      </button>
      <button on.click={@is_passing = true}>"Pass"</button>
      if not item.is_extended {
        <button class="ghost end" on.click={ask_to_extend()}>
          <Icon name={icons.calendar_plus}/>
          "Extend {wording.days(@offer.extra_days)}"
        </button>
      }
    </div>
  </article>
}
