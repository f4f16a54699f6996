// One verse, for its writer or an admin: its card, its terms and where it is.
import calls
import icons { Icon }
import router
import widgets/dialog
import widgets/toasts
import ../../src/journey { Price, Terms }
import ../../src/tracking { Tracked }
import ../../src/verses { Plan }
import ./journey_panel { JourneyPanel }
import ./layout { Field }
import ./parts { StatusBadge }
import ./shell { Shell }
import ./verse_card { VerseCard }
import ./waiting { RequestDialog }
import ./wording

view VerseScreen(id: Text) at "/verses/{id}" in Shell {
  live verse = await Server.tracking.one(id)
  live details = @verse.plan.details
  var is_pricing = false

  <title>{@details.title}</title>
  <header>
    <div class="row"><h1>{@details.title}</h1><StatusBadge status={@verse.status}/></div>
    if @verse.is_mine and @verse.status is :draft | :out_of_buyers {
      <WritersButtons plan={@verse.plan}/>
    } else if @verse.is_mine and @verse.status is :on_offer {
      <div class="row end">
        <button on.click={@is_pricing = true}><Icon name={icons.tag}/>"Change price"</button>
      </div>
    }
  </header>
  <div class="verse">
    <div class="stack">
      <VerseCard
        title={@details.title}
        occasion={@details.occasion}
        text={@details.text}
        writer={@verse.writer}
      />
      <TermList terms={Terms { ..@details.terms, price: @verse.price }}/>
      if @verse.price != @details.terms.price { <KeptPrice verse={@verse}/> }
    </div>
    <JourneyPanel verse={@verse}/>
  </div>

  // This stays if the verse is sold or comes back meanwhile, so that a refusal can be read.
  if @is_pricing {
    <PriceDialog verse={@verse} on.close={@is_pricing = false}/>
  }
}

view WritersButtons(plan: Plan) {
  live decision = calls.deciding_on(plan)

  action delete() {
    skip if running

    question: Text = "Delete “{plan.details.title}”?"
    detail = "Its words, and the record of who has seen it, will be gone for good."
    if await dialog.confirm(question, detail, accept: "Delete it", is_destructive: true) {
      await Server.verses.delete(@decision.seen)
      router.replace("/")
    }
  }

  <div class="row end">
    <a class="button" href="/verses/{plan.id}/edit"><Icon name={icons.pencil}/>"Edit"</a>
    <button class="ghost" on.click={delete()}><Icon name={icons.trash_2}/>"Delete"</button>
  </div>
}

view PriceDialog(verse: Tracked, on.close) {
  fn save(price: Price) {
    await Server.verses.set_price(verse.plan.id, price)
    toasts.show("The new price is {wording.dollars(price)}.")
    await on.close()
  }

  <RequestDialog
    label="New price"
    is_waiting={not Server.verses.set_price.pending.is_empty()}
    on.close={on.close()}
  >
    // allow(unchecked-edit): the last price counts, and the form sends nothing else
    <form on.submit={await save(form)}>
      <h2>"Change the price"</h2>
      <Field
        label="Price in dollars"
        name="price"
        inputmode="decimal"
        value="{verse.price}"
        required
        autofocus
      />
      <KeptPrice verse={verse}/>
      <footer>
        <button type="button" on.click={on.close()}>"Cancel"</button>
        <button class="primary">"Save"</button>
      </footer>
    </form>
  </RequestDialog>
}

view KeptPrice(verse: Tracked) {
  holder = verse.stops.first_where(stop => stop.outcome is :reading) else return

  <p class="muted kept-price">
    "{holder.publisher} can still buy it for {wording.dollars(verse.plan.details.terms.price)}. "
    "The new price starts when their turn ends."
  </p>
}

view TermList(terms: Terms) {
  <dl class="terms">
    <div><dt>"Price"</dt><dd>{wording.dollars(terms.price)}</dd></div>
    <div><dt>"Each turn"</dt><dd>{wording.days(terms.days)}</dd></div>
    <div><dt>"One extension"</dt><dd>{wording.days(terms.extra_days)}</dd></div>
  </dl>
}
