// A request that hasn't been answered, and so can't be called off.
import test_tabs { BrowserTab, css, open_tab }
import server/scenarios { becomes_true, checkpoint, day, move_clock, wait }
import ./account { sign_in_by_form, signed_in }
import ./board
import ./main { play }
import ./people { invited }
import ./studio {
  Cast, cast, details, drafts, preview_all, priced, sent_out, skip_days, subjects, titles_at,
  waiting,
}

const given_up = "The server can't be reached. Please try again."

fn says_too_late(tab: BrowserTab) -> Bool { tab.has_text(css("dialog"), "too late to cancel") }

test "a batch that's waiting for the connection can't be canceled, and goes when it returns"
    with scenarios, test_tabs {
  play(() => {
    Cast { ann, alder, usual, .. } = cast()
    _ = drafts(ann, ["A", "B"])
    (tab, since) = (ann.open_tab("/"), checkpoint())
    preview_all(tab, 2, usual.id)
    tab.set_network(:offline)
    tab.click("Send out 2 verses")
    wait(4s)
    expect tab.is_disabled("Cancel") and tab.is_disabled(css("dialog select"))
    tab.press("escape")
    expect says_too_late(tab)

    wait(9s)
    tab.set_network(:ok)
    expect becomes_true(10s, () => tab.is_visible("You've sent out 2 verses."))
    expect subjects(since, ["alder"]) == [[waiting(2)]]
    expect titles_at(alder) == ["A", "B"] and tab.count(css("dialog")) == 0
  })
}

test "a batch that's canceled before Send, or once the page has given up, is never sent"
    with scenarios, test_tabs {
  is_pressed = each(false, true)
  play(() => {
    Cast { ann, usual, .. } = cast()
    _ = drafts(ann, ["A", "B"])
    tab = ann.open_tab("/")
    preview_all(tab, 2, usual.id)
    tab.set_network(:offline)
    if is_pressed {
      tab.click("Send out 2 verses")
      wait(40s)
      expect tab.is_visible(given_up) and not says_too_late(tab)
    }

    tab.click("Cancel")
    expect tab.count(css("dialog")) == 0
    tab.set_network(:ok)
    wait(2m)
    expect ann.send(Server.board.rows()).map(row => row.status) == [:draft, :draft]
  })
}

test "a verse can't be kept while a pass is waiting for the connection" with scenarios, test_tabs {
  play(() => {
    Cast { ann, alder, birch, .. } = cast()
    _ = sent_out(ann, details("Candles"), [alder.id, birch.id])
    tab = alder.editor.open_tab("/")
    tab.click("Pass")
    tab.set_network(:offline)
    tab.click("Pass on it")
    expect tab.is_disabled("Keep it for now") and says_too_late(tab)
    tab.set_network(:ok)
    expect becomes_true(10s, () => titles_at(birch) == ["Candles"])
  })
}

test "a pass on one verse doesn't bring back the dialog of another, whose turn has ended"
    with scenarios, test_tabs {
  play(() => {
    Cast { ann, alder, .. } = cast()
    _ = sent_out(ann, priced("Cake", 5.00, days: 1), [alder.id])
    _ = sent_out(ann, details("Candles"), [alder.id])
    move_clock(day - 20s)
    tab = alder.editor.open_tab("/")
    tab.set_network(:offline)
    tab.click(css(".offer:first-child button", text: "Pass"))
    wait(25s)
    tab.click("Pass")
    tab.click("Pass on it")
    expect tab.texts(css("dialog h2")) == ["Pass on “Candles”?"]
  })
}

// ## Every dialog that sends a request

table Asking     | send: Str           | cancel: Str {
  batch          | "Send out 2 verses" | "Cancel"
  pass           | "Pass on it"        | "Keep it for now"
  pass_several   | "Pass on them"      | "Keep them for now"
  price          | "Save"              | "Cancel"
  new_line_up    | "Save"              | "Cancel"
  edit_line_up   | "Save"              | "Cancel"
  new_publisher  | "Save"              | "Cancel"
  edit_publisher | "Save"              | "Cancel"
  invitation     | "Invite"            | "Cancel"
  role           | "Save"              | "Cancel"
}

// Opens the dialog and fills it in. The tab has come from another screen, so it can go Back.
fn filled_in(asking: Asking) -> BrowserTab {
  (Cast { ann, alder, usual, .. }, admin) = (cast(), signed_in("admin"))
  _ = (sent_out(ann, details("Candles"), [alder.id]), drafts(ann, ["A", "B"]))
  (person, steps) = match asking {
    :batch => (ann, path(["Verses", "Tick all", "Send 2 verses…"]))
    :pass => (alder.editor, path(["On offer", "Pass"]))
    :pass_several => (alder.editor, path(["On offer", "Tick all", "Pass on 1 verse…"]))
    :price => (ann, path(["Verses", "Candles", "Change price"]))
    :new_line_up => (ann, path(["Line-ups", "New line-up", "Line up Alder"]))
    :edit_line_up => (ann, path(["Line-ups", "Edit Usual", "Remove Birch"]))
    :new_publisher => (admin, path(["Publishers", "Add a publisher"]))
    :edit_publisher => (admin, path(["Publishers", "Edit Alder", "Pause this publisher"]))
    :invitation => (admin, path(["People", "Invite someone"]))
    :role => (admin, path(["People", "Change ann@example.com", "Give a role…"]))
  }

  tab = person.open_tab("/account")
  for step in steps { tab.click(step) }
  match asking {
    :batch => tab.type(css("dialog select"), usual.id)
    :pass | :pass_several => tab.type(css("dialog textarea"), "Too sweet")
    :price => tab.type("Price in dollars", "120")
    :new_line_up | :new_publisher => tab.type("Name", "Dogwood")
    :role => tab.type("Their role", "admin")
    :invitation => {
      tab.type("Their name", "Cy")
      tab.type("Their email", "cy@example.com")
    }
    else => {}
  }

  tab
}

fn path(steps: [Str]) -> List<Text> { steps.map(it => Text(it)) }

// Nothing in the dialog can be used, and no other way of leaving it works.
fn expect_locked(tab: BrowserTab) {
  address = tab.address()
  expect says_too_late(tab)
  expect tab.count(css("dialog :is(button, input, select, textarea):enabled:not(#notices *)")) == 0
  tab.press("escape")
  tab.press("escape")
  tab.back()
  expect says_too_late(tab) and tab.address() == address
}

test "a dialog is locked until its request is answered" with scenarios, test_tabs {
  set_time_limit(2m)
  asking = each(Asking.all)
  play(() => {
    tab = filled_in(asking)
    expect not says_too_late(tab)
    tab.set_network(:offline)
    tab.click(asking.send)
    expect_locked(tab)
    wait(13s)
    expect_locked(tab)

    address = tab.address()
    tab.set_network(:ok)
    expect becomes_true(15s, () => tab.count(css("dialog")) == 0)
    expect tab.address() == address and tab.count(css("#notices")) == 0
  })
}

test "a dialog can be closed once the page has given up" with scenarios, test_tabs {
  set_time_limit(2m)
  (asking, is_by_escape) = (each(Asking.all), each(false, true))
  play(() => {
    tab = filled_in(asking)
    tab.set_network(:offline)
    tab.click(asking.send)
    wait(40s)
    expect tab.has_text(css("body"), given_up) and not says_too_late(tab)
    if is_by_escape { tab.press("escape") } else { tab.click(asking.cancel) }
    expect tab.count(css("dialog")) == 0
  })
}

// The page can't give up on a request that may have been saved. After two minutes, the desk has to
// hide its verses too. An invitation isn't a plain transaction, so the page does give up on that.
test "a dialog whose reply was lost stays locked through a long outage" with scenarios, test_tabs {
  set_time_limit(2m)
  asking = each(Asking.all.filter(it => it is not :invitation))
  play(() => {
    tab = filled_in(asking)
    tab.set_network(:lost_reply(1))
    tab.click(asking.send)
    tab.set_network(:offline)
    wait(3m)
    expect_locked(tab)
    if asking is :pass | :pass_several { expect not tab.screen().contains("Candles") }
    tab.set_network(:ok)
    expect becomes_true(1m, () => tab.count(css("dialog")) == 0)
  })
}

fn click_outside(tab: BrowserTab) {
  tab.point_at(css("dialog"), -40.0, -40.0)
  tab.pointer_down()
  tab.pointer_up()
}

test "neither a drag nor a click outside does anything to a dialog that's waiting"
    with scenarios, test_tabs {
  play(() => {
    tab = filled_in(:edit_line_up)
    tab.set_network(:offline)
    tab.click("Save")
    (dialog, rows) = (tab.bounding_box(css("dialog")), tab.bounding_boxes(css(".chosen")))
    tab.point_at(css("dialog"), rows[0].x - dialog.x + 5.0, rows[0].y - dialog.y + 5.0)
    tab.pointer_down()
    tab.point_at(css("dialog"), rows[1].x - dialog.x + 5.0, rows[1].y - dialog.y + 30.0)
    tab.pointer_up()
    click_outside(tab)
    expect says_too_late(tab) and tab.texts(css(".chosen")) == ["Alder", "Cedar"]

    wait(40s)
    click_outside(tab)
    expect tab.count(css("dialog")) == 0
  })
}

// ## Other ways of backing out

test "nobody continues as a visitor while they're being signed in again" with scenarios, test_tabs {
  play(() => {
    tab = signed_in("admin").open_tab("/people")
    skip_days(31)
    expect becomes_true(1m, () => tab.is_visible("Your session has ended."))
    expect tab.count(css("dialog a[href]")) == 1
    tab.set_network(:offline)
    sign_in_by_form(tab, "admin", "a-password")
    expect tab.is_disabled("Continue as a visitor") and tab.is_disabled("Create an account")
    expect says_too_late(tab) and tab.count(css("dialog a[href]")) == 0
    tab.set_network(:ok)
    expect becomes_true(20s, () => tab.count(css("dialog")) == 0)
      and tab.is_enabled("Invite someone")
  })
}

test "nobody goes back from joining while that's on its way" with scenarios, test_tabs {
  play(() => {
    tab = open_tab("/")
    tab.click("Create an account")
    tab.type("Email", "ann@example.com")
    tab.type("Name", "ann")
    tab.type("Password", "a-password")
    tab.set_network(:offline)
    tab.click("Join")
    expect tab.is_disabled("Back")
    tab.set_network(:ok)
    expect becomes_true(20s, () => tab.is_visible("Code")) and tab.is_enabled("Back")
  })
}

test "an edit of a verse can't be canceled while it's on its way" with scenarios, test_tabs {
  play(() => {
    (ann, _) = invited("ann")
    tab = ann.open_tab("/verses/{drafts(ann, ["Candles"])[0]}/edit")
    tab.type("Title", "Cake")
    tab.set_network(:lost_reply(1))
    tab.click("Save")
    tab.set_network(:offline)
    wait(1m)
    expect tab.is_disabled("Cancel")
    tab.set_network(:ok)
    expect becomes_true(1m, () => tab.texts(css("h1")) == ["Cake"])
  })
}
