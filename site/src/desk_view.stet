// An editor's first screen: the verses that are on offer to their publisher.
import calls
import icons { Icon }
import widgets/dialog
import widgets/toasts
import ../../src/desk { OnDesk }
import ../../src/journey { Note }
import ./parts { Empty, TurnMeter }
import ./verse_card { VerseCard }
import ./wording

pub view DeskView(publisher: Str) {
  live shown = Server.desk.offers()

  <title>"On offer"</title>
  <header>
    <hgroup>
      <h1>"On offer to {publisher}"</h1>
      <p>"No other publisher can see these while they're with you."</p>
    </hgroup>
  </header>
  if @shown is some(on_desk) {
    if on_desk.offers.is_empty() {
      <Empty icon={icons.inbox} title="Nothing to read just now">
        <p>"When it's your turn with a verse, it will be here, and we'll email you."</p>
      </Empty>
    }
    <div class="offers">
      for item in on_desk.offers key item.offer.id { <OfferCard item={item} now={on_desk.now}/> }
    </div>
  }
}

view OfferCard(item: OnDesk, now: Moment) {
  live offer = item.offer
  live decision = calls.deciding_on(@offer)
  var is_passing = false

  action buy() {
    skip if running

    title = copy @offer.title
    question: Text = "Buy “{title}” for {wording.dollars(@offer.price)}?"
    if await dialog.confirm(question, "A purchase can't be undone.", accept: "Buy it") {
      await Server.desk.buy(@decision.seen)
      toasts.show("“{title}” is yours. It's with your purchases.", kind: :success)
    }
  }

  action extend() {
    skip if running

    until = wording.deadline(item.ends + 24h * @offer.extra_days)
    detail: Text = "You'll have until {until}. A turn can be extended only once."
    if await dialog.confirm(
      "Extend your turn with “{@offer.title}”?",
      detail,
      accept: "Extend it",
    ) {
      await Server.desk.extend(@decision.seen)
    }
  }

  <article class="offer" aria-label={@offer.title}>
    <VerseCard
      title={@offer.title}
      occasion={@offer.occasion}
      text={@offer.text}
      writer={item.writer}
    />
    <div>
      <TurnMeter starts={@offer.starts} ends={item.ends} now={now}/>
      <p class="until">
        "Yours until {wording.deadline(item.ends)}"
        if item.is_extended { " · Extended" }
      </p>
    </div>
    <div class="row decisions">
      <button class="primary" on.click={buy()}>"Buy for {wording.dollars(@offer.price)}"</button>
      <button on.click={@is_passing = true}>"Pass"</button>
      if not item.is_extended {
        <button class="ghost end" on.click={extend()}>
          <Icon name={icons.calendar_plus}/>
          "Extend {wording.days(@offer.extra_days)}"
        </button>
      }
    </div>
    if @is_passing {
      <PassDialog
        title={@offer.title}
        on.pass={
          await Server.desk.pass(@decision.seen, value)
          toasts.show("You've passed, and the verse has left your desk.")
        }
        on.close={@is_passing = false}
      />
    }
  </article>
}

view PassDialog(title: Str, on.pass: Note, on.close) {
  fn pass(note: Note) { await on.pass(note) }

  <dialog.Dialog aria-label="Pass" on.close={on.close()}>
    <form on.submit={await pass(form)}>
      <hgroup>
        <h2>"Pass on “{title}”?"</h2>
        <p>"Your turn ends at once, and you won't be able to see the verse or buy it."</p>
      </hgroup>
      <div>
        <label>"A note for the writer, if you like" <textarea name="note"></textarea></label>
      </div>
      <footer>
        <button type="button" on.click={on.close()}>"Keep it for now"</button>
        <button class="primary">"Pass on it"</button>
      </footer>
    </form>
  </dialog.Dialog>
}
