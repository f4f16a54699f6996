// The studio's publishers. Writers read this list, and admins keep it.
import editing { Draft }
import icons { Icon }
import ../../src/account
import ../../src/publishers { Listed, Profile }
import ../../src/track_record { Record }
import ./layout { Field }
import ./parts { Empty }
import ./shell { Shell }
import ./waiting { RequestDialog }

view PublishersScreen() at "/publishers" in Shell {
  live listed = await Server.publishers.list()
  live records = await Server.track_record.by_publisher()
  live me = await Server.account.me()
  live is_admin = @me.role is :admin
  var is_adding = false

  <title>"Publishers"</title>
  <header>
    <hgroup>
      <h1>"Publishers"</h1>
      <p>
        "What each is looking for, and what they've done with "
        if @is_admin { "the studio's verses." } else { "your verses." }
      </p>
    </hgroup>
    if @is_admin {
      <button class="primary" on.click={@is_adding = true}>
        <Icon name={icons.plus}/>
        "Add a publisher"
      </button>
    }
  </header>
  if @listed.is_empty() {
    <Empty icon={icons.store} title="No publishers yet">
      <p>"An admin adds each publisher here, and then invites its editors."</p>
    </Empty>
  }
  <div class="publishers">
    for publisher in @listed {
      <PublisherCard
        publisher={publisher}
        record={@records.get(publisher.id) else Record {}}
        may_edit={@is_admin}
      />
    }
  </div>
  if @is_adding and @is_admin { <NewPublisher on.close={@is_adding = false}/> }
}

view PublisherCard(publisher: Listed, record: Record, may_edit: Bool) {
  live profile = publisher.profile
  var is_editing = false

  <article class="card publisher">
    <div class="row heading">
      <h2>{@profile.name}</h2>
      if may_edit {
        <button
          class="ghost small end"
          aria-label="Edit {@profile.name}"
          on.click={@is_editing = true}
        >
          "Edit"
        </button>
      }
    </div>
    <p class="muted">{@profile.wants}</p>
    <div class="row">
      if @profile.is_paused { <span class="badge warning">"Paused"</span> }
      if not publisher.has_editors { <span class="badge">"No editors yet"</span> }
    </div>
    <dl class="record">
      <div><dt>"Reading"</dt><dd>"{record.reading}"</dd></div>
      <div><dt>"Bought"</dt><dd>"{record.bought}"</dd></div>
      <div><dt>"Passed"</dt><dd>"{record.passed}"</dd></div>
      <div><dt>"Ran out"</dt><dd>"{record.ran_out}"</dd></div>
    </dl>
    if @is_editing and may_edit {
      <PublisherEditor publisher={publisher} on.close={@is_editing = false}/>
    }
  </article>
}

view NewPublisher(on.close) {
  var draft = Draft<Profile>.blank()

  <RequestDialog
    label="New publisher"
    is_waiting={not Server.publishers.add.pending.is_empty()}
    on.close={on.close()}
  >
    <form
      edits={edit @draft}
      key={1}
      on.submit={
        _ = await Server.publishers.add(form)
        form.reset()
        await on.close()
      }
    >
      <h2>"New publisher"</h2>
      <ProfileFields profile={edit @draft} on.cancel={on.close()}/>
    </form>
  </RequestDialog>
}

view PublisherEditor(publisher: Listed, on.close) {
  var draft = Draft.of(publisher.profile)

  <RequestDialog
    label="Edit publisher"
    is_waiting={not Server.publishers.update.pending.is_empty()}
    on.close={on.close()}
  >
    <form
      edits={edit @draft}
      key={publisher.id}
      on.submit={
        await Server.publishers.update(publisher.id, form)
        await on.close()
      }
    >
      <h2>"Edit publisher"</h2>
      <ProfileFields profile={edit @draft} on.cancel={on.close()}/>
    </form>
  </RequestDialog>
}

view ProfileFields(edit profile: Draft<Profile>, on.cancel) {
  <Field label="Name" value={edit @profile.name} required autofocus/>
  <label>"What they're looking for" <textarea value={edit @profile.wants}></textarea></label>
  <label><input type="checkbox" checked={edit @profile.is_paused}/> "Pause this publisher"</label>
  <small class="muted">
    "Writers can't line up a paused publisher. It keeps the places in line that it already has."
  </small>
  <footer>
    <button type="button" on.click={on.cancel()}>"Cancel"</button>
    <button class="primary">"Save"</button>
  </footer>
}
