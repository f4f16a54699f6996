// The screens where a writer adds a verse or edits one, beside a preview of its card.
import drafts
import editing { Draft }
import router
import ../../share/occasion { Occasion }
import ../../share/refusals { only_for_writers }
import ../../src/account
import ../../src/verses { Details }
import ./layout { Field }
import ./parts { Refusal }
import ./shell { Shell }
import ./verse_card { VerseCard }

view NewVerse() at "/verses/new" in Shell {
  // Shell already has this. Awaiting it would keep the form from a writer who is offline.
  live me = Server.account.me()

  if @me is some(me) and me.role is not (:writer | :admin) {
    <Refusal message={only_for_writers}/>
  } else {
    <NewVerseForm/>
  }
}

view NewVerseForm() {
  var draft = Draft<Details>.blank()

  <title>"New verse"</title>
  <h1>"New verse"</h1>
  <div class="writing">
    <form
      edits={edit @draft}
      key={1}
      on.submit={
        id = await Server.verses.add(form)
        form.reset()
        router.replace("/verses/{id}")
      }
    >
      <VerseFields verse={edit @draft}/>
      <drafts.Autosave name="new verse"/>
      <footer><button class="primary">"Save and line up publishers"</button></footer>
    </form>
    <Preview verse={@draft}/>
  </div>
}

view EditVerse(id: Text) at "/verses/{id}/edit" in Shell {
  live saved = await Server.verses.to_edit(id)
  var draft = Draft.of(@saved)

  <title>"Edit {@saved.title}"</title>
  <h1>"Edit verse"</h1>
  <div class="writing">
    <form
      edits={edit @draft}
      key={id}
      on.submit={
        await Server.verses.update(id, form)
        router.return_to("/verses/{id}")
      }
    >
      <VerseFields verse={edit @draft}/>
      <footer>
        <button
          type="button"
          disabled={not Server.verses.update.pending.is_empty()}
          on.click={router.return_to("/verses/{id}")}
        >
          "Cancel"
        </button>
        <button class="primary">"Save"</button>
      </footer>
    </form>
    <Preview verse={@draft}/>
  </div>
}

view VerseFields(edit verse: Draft<Details>) {
  <div class="fields">
    <Field label="Title" value={edit @verse.title} required autofocus/>
    <label>
      "Occasion"
      <select value={edit @verse.occasion}>
        for occasion in Occasion.all { <option value={occasion.name}>{occasion.label}</option> }
      </select>
    </label>
  </div>
  <div><label>"Verse" <textarea value={edit @verse.text} required></textarea></label></div>
  <hgroup>
    <h2>"Terms"</h2>
    <p>"Every publisher in the line-up gets the same, and can extend their turn once."</p>
  </hgroup>
  <div class="fields">
    <Field label="Price in dollars" inputmode="decimal" value={edit @verse.terms.price} required/>
    <Field label="Days in a turn" inputmode="numeric" value={edit @verse.terms.days} required/>
    <Field
      label="Days in an extension"
      inputmode="numeric"
      value={edit @verse.terms.extra_days}
      required
    />
  </div>
}

view Preview(verse: Draft<Details>) {
  <aside aria-label="Preview">
    <VerseCard
      title={verse.title.value() else "Untitled"}
      occasion={verse.occasion.value() else :birthday}
      text={if verse.text.text().is_blank() { "Your words go here." } else { verse.text.text() }}
    />
    <p class="muted">"This is how a publisher will see it."</p>
  </aside>
}
