import calls { Edit, ExportCall, Seen }
import test_tabs { css }
import server/access_test { Customer }
import server/scenarios { Reply, TestClient, anonymous, becomes_true, wait }
import server/two_worlds
import ./account { joined, signed_in }
import ./batches
import ./desk
import ./line_up
import ./main { play }
import ./people { Post, id_of, invited }
import ./roles { Role }
import ./saved_line_ups { LineUp }
import ./studio {
  House, add_publisher, change_post, confirming, details, drafted, drafts, editor_at, first_offer,
  house, offers_titled, passing, saved, send_batch, sent_out, skip_days,
}
import ./verses { Plan }

// This fails if a user can see or change what's another's, or use what's only for admins. It finds
// each export by itself. What the app is meant to share is listed here.
test "each route keeps users apart" with scenarios {
  set_time_limit(10m)
  access_test.run(play, set_up_users, [
    :shared("/_calls/account/join"),
    :shared("/_calls/reset/*"),
    :shared("/_calls/publishers/list"),
    :shared_input("/_calls/line_up/add", "publisher_id"),
    :shared_input("/_calls/saved_line_ups/*", "publisher_ids"),
  ])
}

// What a role may use is listed after `except`, so that a route that's added later is refused too.
const for_everyone = "/_calls/account/* /_calls/reset/* /_calls/session /_calls/sign_out"
const for_editors = "/_calls/desk/* /_calls/sales/to_my_publisher"

// This is called for each of two names, on one server. Each gets a writer, and a publisher that
// they've sold one verse to and offered another.
fn set_up_users(name: Str) -> Customer {
  (signed_out, newcomer, admin) = (joined("old-{name}"), joined("new-{name}"), signed_in("admin"))
  expect signed_out.post("/_calls/sign_out", "").status() == 204
  ((writer, _), buyer) = (invited(name), house("{name}-cards"))
  (leaver, leaver_id) = invited("left-{name}", :admin)
  ((colleague, _), (_, spare_id)) =
    (invited("at-{name}", :editor, buyer.id), invited("spare-{name}"))
  admin.send(Server.people.invite("Unwanted", "unwanted-{name}@example.com", Post {}))
  unwanted_id = id_of(admin, "unwanted-{name}")

  // A call that only works once is tried just by those whom the set-up has finished with. So these
  // come last, and the editor who tries them is a colleague of the one who buys.
  trade(name, writer, buyer)
  batch =
    drafts(writer, ["{name} first of three", "{name} second of three", "{name} third of three"])
  send_batch(writer, saved(writer, "{name} usual", [buyer.id]), batch[..2])
  buyer.editor.send(passing(offers_titled(buyer.editor, ["{name} first of three"])))
  change_post(spare_id, Post {}, editor_at(buyer.id))
  admin.send(Server.people.withdraw(unwanted_id))
  Customer {
    people: [writer, copy buyer.editor],
    staff: [copy admin],  // They may see every user's data.
    staff_only: ["/_calls/people/*", "/_calls/publishers/add", "/_calls/publishers/update"],
    refused: [
      (signed_out, "/_calls/account/me"),
      (newcomer, "/_calls/* except {for_everyone}"),
      (colleague, "/_calls/* except {for_everyone} {for_editors}"),
    ],
    leavers: [(leaver, admin.new_call(Server.people.set_disabled(leaver_id, true)))],
  }
}

fn trade(name: Str, writer: TestClient, buyer: House) {
  line = [copy buyer.id, add_publisher("{name}-press"), add_publisher("{name}-books")]
  _ = sent_out(writer, details("{name} sold"), line)
  buyer.editor.send(Server.desk.buy(first_offer(buyer.editor)))
  offered = sent_out(writer, details("{name} offered"), line)
  writer.send(Server.line_up.move(offered, line[2], line[1]))
  writer.send(Server.verses.set_price(offered, 120.00))
  _ = drafted(writer, details("{name} drafted"), line)
  writer.send(Server.verses.delete(Seen.of(drafted(writer, details("{name} deleted"), []))))
}

// Each screen that shows a verse to someone other than its writer, and what they've opened on it.
table Screen      | is_admins: Bool | address: Str | buttons: List<Text> {
  desk            | false           | "/"          | []
  buying          | false           | "/"          | ["Buy for $150.00"]
  passing         | false           | "/"          | ["Pass"]
  passing_several | false           | "/"          | ["Tick all", "Pass on 1 verse…"]
  extending       | false           | "/"          | ["Extend 3 days"]
  purchase        | false           | "/purchases" | ["Candles sold"]
  board           | true            | "/"          | []
  verse           | true            | "/"          | ["Candles offered"]
  sale            | true            | "/sales"     | ["Candles sold"]
}

test "a screen that's open drops a verse once its reader may not see it" with scenarios, test_tabs {
  set_time_limit(2m)
  (screen, role) = (each(Screen.all), each(Role.newcomer, Role.writer, Role.editor))
  play(() => {
    (alder, birch) = (house("Alder"), house("Birch"))
    post = if screen.is_admins { Post { role: :admin } } else { editor_at(alder.id) }
    (reader, reader_id) = invited("al", post.role, post.publisher_id)
    trade("Candles", invited("ann").0, alder)

    // Their next post has rows of its own, so that the screen isn't simply emptied.
    trade("Cake", if screen.is_admins { copy reader } else { invited("bo").0 }, birch)
    tab = reader.open_tab(screen.address)
    for button in screen.buttons { tab.click(button) }
    expect tab.has_text(css("body"), "The words of Candles")

    change_post(reader_id, post, Post { role, publisher_id: birch.id })
    expect becomes_true(5s, () => not tab.screen().contains("Candles"))
  })
}

// Each form that needs a role, the buttons that lead to it, and who can save it.
table Form        | address: Str  | buttons: List<Text>                        | savers: List<Role> {
  new_verse       | "/verses/new" | []                                         | [:admin, :writer]
  edit_verse      | "/"           | ["Cake", "Edit"]                           | [:admin, :writer]
  new_price       | "/"           | ["Cake", "Change price"]                   | [:admin, :writer]
  passing         | "/"           | ["Pass"]                                   | [:editor]
  passing_several | "/"           | ["Tick all", "Pass on 1 verse…"]           | [:editor]
  new_line_up     | "/line-ups"   | ["New line-up"]                            | [:admin, :writer]
  edit_line_up    | "/line-ups"   | ["Edit Usual"]                             | [:admin, :writer]
  new_publisher   | "/publishers" | ["Add a publisher"]                        | [:admin]
  edit_publisher  | "/publishers" | ["Edit Alder"]                             | [:admin]
  inviting        | "/people"     | ["Invite someone"]                         | [:admin]
  giving_role     | "/people"     | ["Change ann@example.com", "Give a role…"] | [:admin]
}

test "a form stays open just while its reader has a role that can save it"
    with scenarios, test_tabs {
  set_time_limit(2m)
  (form, role) = (each(Form.all), each(Role.all))
  play(() => {
    alder = add_publisher("Alder")
    _ = sent_out(invited("ann").0, details("Candles"), [alder])
    post = Post {
      role: form.savers[0],
      publisher_id: if form.savers[0] is :editor { alder } else { none },
    }

    (reader, reader_id) = invited("al", post.role, post.publisher_id)
    if form is :edit_verse { _ = drafted(reader, details("Cake"), []) }
    if form is :new_price { _ = sent_out(reader, details("Cake"), [alder]) }
    if form is :edit_line_up { _ = saved(reader, "Usual", [alder]) }
    tab = reader.open_tab(form.address)
    for button in form.buttons { tab.click(button) }
    expect tab.count(css("form")) == 1

    change_post(reader_id, post, Post { role, publisher_id: alder })
    wait(5s)
    expect (tab.count(css("form")) == 1) == form.savers.has(role)
  })
}

// ## Secrets
// Each of these plays a scene twice, changing only a secret, and fails if any route then sends an
// outsider something different.

test "only the publisher whose turn it is can tell what a verse says" with scenarios {
  set_time_limit(10m)
  two_worlds.run(play, worlds => {
    ((ann, _), (bo, _)) = (invited("ann"), invited("bo"))
    (passed, ran_out, next) = (house("Alder"), house("Birch"), house("Dogwood"))
    plan = drafted(ann, details("Candles"), [passed.id, ran_out.id])
    ann.send(Server.line_up.send_out(Seen.of(plan)))
    passed.editor.send(Server.desk.pass(first_offer(passed.editor), ""))
    skip_days(10)

    holder = house("Cedar")
    outsiders = [passed.editor, ran_out.editor, next.editor, bo, anonymous()]
    _ = worlds.secretly_either(
      owner: holder.editor,
      outsiders: outsiders,
      () => revise_and_send(ann, plan.id, "Cake", [holder.id, next.id]),
      () => revise_and_send(ann, plan.id, "Balloons", [holder.id, next.id]),
    )

    for outsider in outsiders { _ = outsider.post_call(repricing(plan.id)) }
  })
}

fn revise_and_send(writer: TestClient, id: Str, title: Str, line: [Text]) -> Reply {
  revised = writer.send(Server.verses.update(id, Edit.of(details("Candles"), details(title))))
  for publisher_id in line { writer.send(Server.line_up.add(id, publisher_id)) }
  writer.post_call(Server.line_up.send_out(Seen.of(Plan { id, details: revised, waiting: line })))
}

// The test can't make up this call by itself.
fn deleting(id: Str) -> ExportCall<()> {
  Server.verses.delete(Seen.of(Plan { id, details: details("Candles"), waiting: [] }))
}

// Nor these.
fn batching(id: Str) -> ExportCall<()> {
  Server.batches.send("usual", Seen.of([Plan { id, details: details("Candles"), waiting: [] }]))
}

fn repricing(id: Str) -> ExportCall<()> { Server.verses.set_price(id, 120.00) }

test "a publisher can't tell who comes after them, or that they're in a line-up" with scenarios {
  set_time_limit(10m)
  two_worlds.run(play, worlds => {
    ((ann, _), alder, birch) = (invited("ann"), house("Alder"), house("Birch"))
    id = sent_out(ann, details("Candles"), [alder.id])
    _ = worlds.secretly(
      owner: ann,
      outsiders: [alder.editor, birch.editor],
      () => ann.post_call(Server.line_up.add(id, birch.id)),
    )

    for editor in [copy alder.editor, copy birch.editor] {
      _ = editor.post_call(deleting(id))
      _ = editor.post_call(batching(id))
    }
  })
}

test "no publisher can tell that a new price is waiting" with scenarios {
  set_time_limit(10m)
  two_worlds.run(play, worlds => {
    ((ann, _), alder, birch) = (invited("ann"), house("Alder"), house("Birch"))
    id = sent_out(ann, details("Candles"), [alder.id, birch.id])
    _ = worlds.secretly(
      owner: ann,
      outsiders: [alder.editor, birch.editor],
      () => ann.post_call(repricing(id)),
    )

    for editor in [copy alder.editor, copy birch.editor] {
      _ = editor.post_call(deleting(id))
      _ = editor.post_call(batching(id))
    }
  })
}

test "nobody else can tell what's in a saved line-up, not even an admin" with scenarios {
  set_time_limit(10m)
  two_worlds.run(play, worlds => {
    ((ann, _), (bo, _), alder) = (invited("ann"), invited("bo"), house("Alder"))
    (outsiders, usual) =
      ([bo, copy alder.editor, signed_in("admin")], saved(ann, "Usual", [alder.id]))
    renaming = Edit.of(usual.line_up, LineUp { ..usual.line_up, name: "Christmas" })
    updating = Server.saved_line_ups.update(usual.id, renaming)
    _ = worlds.secretly(owner: ann, outsiders: outsiders, () => ann.post_call(updating))
    for outsider in outsiders {
      _ = outsider.post_call(updating)
      _ = outsider.post_call(repricing(usual.id))
      _ = outsider.post_call(Server.saved_line_ups.delete(Seen.of(usual)))
    }
  })
}

test "a publisher can't tell what else was in a batch" with scenarios {
  set_time_limit(10m)
  two_worlds.run(play, worlds => {
    ((ann, _), alder, birch) = (invited("ann"), house("Alder"), house("Birch"))
    usual = saved(ann, "Usual", [alder.id, birch.id])

    // Alder has had a turn with this one, so in a batch it goes straight to Birch.
    seen_before = sent_out(ann, details("Candles"), [alder.id])
    alder.editor.send(Server.desk.pass(first_offer(alder.editor), ""))
    cake = drafts(ann, ["Cake"])
    (larger, smaller) = (confirming(ann, usual, cake + [seen_before]), confirming(ann, usual, cake))
    _ = worlds.secretly_either(
      owner: ann,
      outsiders: [alder.editor],
      () => ann.post_call(larger),
      () => ann.post_call(smaller),
    )

    _ = alder.editor.post_call(larger)
    _ = alder.editor.post_call(deleting(seen_before))
    _ = alder.editor.post_call(repricing(seen_before))
    _ = alder.editor.post_call(Server.batches.preview(usual.id, [seen_before]))
  })
}

test "a publisher who has passed can't tell whether the next one bought it" with scenarios {
  set_time_limit(10m)
  two_worlds.run(play, worlds => {
    ((ann, _), alder, birch) = (invited("ann"), house("Alder"), house("Birch"))
    _ = sent_out(ann, details("Candles"), [alder.id, birch.id])
    old_screen = first_offer(alder.editor)
    alder.editor.send(Server.desk.pass(old_screen, ""))
    buying = Server.desk.buy(first_offer(birch.editor))
    _ = worlds.secretly(owner: ann, outsiders: [alder.editor], () => birch.editor.post_call(buying))
    _ = alder.editor.post_call(Server.desk.buy(old_screen))
    _ = alder.editor.post_call(passing([old_screen.value]))
    _ = alder.editor.post_call(deleting(old_screen.value.id))
    _ = alder.editor.post_call(batching(old_screen.value.id))
    _ = alder.editor.post_call(repricing(old_screen.value.id))
  })
}

test "only an admin can tell what a member's email address is" with scenarios {
  set_time_limit(10m)
  two_worlds.run(play, worlds => {
    (admin, (bo, _)) = (signed_in("admin"), invited("bo"))
    _ = worlds.secretly_either(
      owner: admin,
      outsiders: [bo, anonymous()],
      () => admin.post_call(Server.people.invite("Ann", "ann@example.com", Post {})),
      () => admin.post_call(Server.people.invite("Ann", "amy@example.com", Post {})),
    )

    for outsider in [bo, anonymous()] { _ = outsider.post_call(repricing("no verse")) }
  })
}
