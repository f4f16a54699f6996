// One verse, for its writer or an admin: its card, its terms and where it is.
import calls
import icons { Icon }
import router
import widgets/dialog
import ../../src/journey { Terms }
import ../../src/tracking
import ../../src/verses { Plan }
import ./journey_panel { JourneyPanel }
import ./parts { StatusBadge }
import ./shell { Shell }
import ./verse_card { VerseCard }
import ./wording

view VerseScreen(id: Text) at "/verses/{id}" in Shell {
  live verse = await Server.tracking.one(id)
  live details = @verse.plan.details

  <title>{@details.title}</title>
  <header>
    <div class="row"><h1>{@details.title}</h1><StatusBadge status={@verse.status}/></div>
    if @verse.is_mine and @verse.status is :draft | :out_of_buyers {
      <WritersButtons plan={@verse.plan}/>
    }
  </header>
  <div class="verse">
    <div class="stack">
      <VerseCard
        title={@details.title}
        occasion={@details.occasion}
        text={@details.text}
        writer={@verse.writer}
      />
      <TermList terms={@details.terms}/>
    </div>
    <JourneyPanel verse={@verse}/>
  </div>
}

view WritersButtons(plan: Plan) {
  live decision = calls.deciding_on(plan)

  action delete() {
    skip if running

    question: Text = "Delete “{plan.details.title}”?"
    detail = "Its words, and the record of who has seen it, will be gone for good."
    if await dialog.confirm(question, detail, accept: "Delete it", is_destructive: true) {
      await Server.verses.delete(@decision.seen)
      router.replace("/")
    }
  }

  <div class="row end">
    <a class="button" href="/verses/{plan.id}/edit"><Icon name={icons.pencil}/>"Edit"</a>
    <button class="ghost" on.click={delete()}><Icon name={icons.trash_2}/>"Delete"</button>
  </div>
}

view TermList(terms: Terms) {
  <dl class="terms">
    <div><dt>"Price"</dt><dd>{wording.dollars(terms.price)}</dd></div>
    <div><dt>"Each turn"</dt><dd>{wording.days(terms.days)}</dd></div>
    <div><dt>"One extension"</dt><dd>{wording.days(terms.extra_days)}</dd></div>
  </dl>
}
