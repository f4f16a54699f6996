// Where an editor passes on one verse, or on several, and can leave a note.
import calls
import widgets/toasts
import ../../share/batch { some_turn_has_ended }
import ../../src/desk { Offer, OnDesk }
import ../../src/journey { Note }
import ./timed_desk { TurnId, timed_desk }
import ./waiting { RequestDialog }
import ./wording

// The card makes the decision and keeps the note, since both outlast this dialog.
pub view PassOne(offer: Offer, is_current: Bool, edit draft: Text, on.pass: Note, on.close) {
  <PassDialog
    phrases={for_one}
    has_current={is_current}
    is_waiting={Server.desk.pass.pending.any(call => call.args.seen.value.id == offer.id)}
    draft={edit @draft}
    on.pass={await on.pass(value)}
    on.close={on.close()}
  >
    <hgroup>
      <h2>
        if is_current { "Pass on “{offer.title}”?" } else { "Pass on this verse?" }
      </h2>
      <p>"Your turn ends at once, and you won't be able to see the verse or buy it."</p>
    </hgroup>
  </PassDialog>
}

// If a turn ends while this is open, its title goes and the next press is refused.
pub view PassSeveral(desk: timed_desk, items: List<OnDesk>, on.passed, on.close) {
  // A colleague's extension reorders the desk, and is no reason to refuse.
  live offers = items.map(item => item.offer).sorted_by(offer => offer.id[..])
  live decision = calls.deciding_on(@offers)
  var draft = ""

  fn pass(note: Note) {
    seen = copy @decision.seen
    await Server.desk.pass_several(seen, note) catch error {
      if error.code == "changed_elsewhere" { fail calls.invalid(some_turn_has_ended) }
      fail error
    }

    toasts.show("You've passed on {wording.verses(seen.value.size)}.")
    await on.passed()
  }

  <PassDialog
    phrases={for_several}
    has_current={items.any(item => desk.is_current(item))}
    is_waiting={not Server.desk.pass_several.pending.is_empty()}
    draft={edit @draft}
    on.pass={await pass(value)}
    on.close={on.close()}
  >
    <hgroup>
      <h2>"Pass on {wording.verses(items.size)}?"</h2>
      <p>"Your turns end at once, and you won't be able to see these verses or buy them."</p>
    </hgroup>
    <ul class="titles">
      for item in items key TurnId(item) {
        <li>
          if desk.is_current(item) {
            {item.offer.title}
          } else {
            <em>"One whose turn may have ended"</em>
          }
        </li>
      }
    </ul>
  </PassDialog>
}

data Phrases { label: Text, note: Text, keep: Text, pass: Text }

const for_one = Phrases {
  label: "Pass",
  note: "A note for the writer, if you like",
  keep: "Keep it for now",
  pass: "Pass on it",
}

const for_several = Phrases {
  label: "Pass on several",
  note: "A note to go with each, if you like",
  keep: "Keep them for now",
  pass: "Pass on them",
}

// This is hidden while none of its offers is current, unless the pass is on its way. The draft is
// the caller's, so a half-written note comes back with the dialog. `children` asks the question.
view PassDialog(
  phrases: Phrases,
  has_current: Bool,
  is_waiting: Bool,
  edit draft: Text,
  children: view(),
  on.pass: Note,
  on.close,
) {
  fn pass(note: Note) { await on.pass(note) }

  if not has_current and not is_waiting { return }
  <RequestDialog label={phrases.label} is_waiting={is_waiting} on.close={on.close()}>
    <form on.submit={await pass(form)}>
      children()
      <div><label>{phrases.note} <textarea name="note" value={edit @draft}></textarea></label></div>
      <footer>
        <button type="button" on.click={on.close()}>{phrases.keep}</button>
        <button class="primary">{phrases.pass}</button>
      </footer>
    </form>
  </RequestDialog>
}
