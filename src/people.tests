import test_tabs { css, open_tab }
import server/scenarios { TestClient, anonymous, becomes_true, checkpoint, wait }
import ./account { Me, join_by_form, mailed_code, signed_in }
import ./desk
import ./main { play }
import ./people
import ./publishers
import ./reset
import ./roles { Role }
import ./studio {
  Cake, add_publisher, after_mail, cake, change_post, first_offer, one_waiting, skip_days, subjects,
}

// Returns someone whom the admin has invited and who has accepted, and their account's id.
pub fn invited(name: Str, role: Role = :writer, publisher_id: Text? = none) -> (TestClient, Text) {
  admin = signed_in("admin")
  code = invitation(admin, name, Post { role, publisher_id })
  (accept_invitation(name, code), id_of(admin, name.lower_ascii()))
}

// Returns the code that's mailed to them.
pub fn invitation(admin: TestClient, name: Str, post: Post) -> Text {
  since = checkpoint()
  admin.send(Server.people.invite(name, "{name.lower_ascii()}@example.com", post))
  mailed_code(name, since)
}

pub fn accept_invitation(name: Str, code: Str) -> TestClient {
  anonymous().send(Server.reset.set_password(code, "a-password"))
  signed_in(name)
}

pub fn id_of(staff: TestClient, name: Str) -> Text {
  everyone = staff.send(Server.people.list())
  copy (everyone.first_where(it => it.email == "{name}@example.com") else panic("not listed")).id
}

test "an admin invites an editor, makes them a writer, and disables them"
    with scenarios, test_tabs {
  play(() => {
    alder = add_publisher("Alder")
    (office, since) = (signed_in("admin").open_tab("/people"), checkpoint())
    office.click("Invite someone")
    office.type("Their name", "ann")
    office.type("Their email", "ann@example.com")
    office.type("Their role", "editor")
    office.click("Invite")
    expect office.has_text(css("dialog"), "Choose the publisher that they work for.")
    office.type("Their publisher", alder)
    office.click("Invite")
    anonymous().send(Server.reset.set_password(mailed_code("ann", since), "a-password"))

    ann = signed_in("ann")
    expect ann.send(Server.account.me()).publisher_name == "Alder"
    expect office.is_visible("Editor at Alder")
    wait(3s)
    office.click("Change ann@example.com")
    office.click("Give a role…")
    office.type("Their role", "writer")
    office.click("Save")
    expect ann.send(Server.account.me()) == Me { name: "ann", role: :writer, publisher_name: "" }
    office.click("Change ann@example.com")
    office.click("Disable")
    expect ann.send(Server.account.me()) fails e and e.kind is :signed_out
  })
}

test "a newcomer waits until an admin gives them a role" with scenarios, test_tabs {
  play(() => {
    (tab, admin) = (open_tab("/"), signed_in("admin"))
    join_by_form(tab, "ann")
    expect tab.is_visible("Welcome, ann") and not tab.is_visible("Publishers")
    expect signed_in("ann").send(Server.publishers.list()) fails e and e.kind is :forbidden
    change_post(id_of(admin, "ann"), Post { role: :newcomer }, Post {})
    expect becomes_true(5s, () => tab.is_visible("Publishers"))
  })
}

test "only an admin can invite someone, give a role or disable an account" with scenarios {
  play(() => {
    alder = add_publisher("Alder")
    ((ann, ann_id), (_, bo_id)) = (invited("ann", each(:writer, :editor), alder), invited("bo"))
    inviting = Server.people.invite("cy", "cy@example.com", Post {})
    expect ann.send(inviting) fails e and e.kind is :forbidden
    promotion = Edit.of(Post {}, Post { role: :admin })
    expect ann.send(Server.people.set_post(ann_id, promotion)) fails e and e.kind is :forbidden
    expect ann.send(Server.people.withdraw(bo_id)) fails e and e.kind is :forbidden
    expect ann.send(Server.people.set_disabled(bo_id, true)) fails e and e.kind is :forbidden
  })
}

test "an admin can disable another, even the first, but not themselves" with scenarios {
  play(() => {
    ((ann, ann_id), first) = (invited("ann", :admin), signed_in("admin"))
    ann.send(Server.people.set_disabled(id_of(ann, "admin"), true))
    expect first.send(Server.people.list()) fails e and e.kind is :signed_out
    expect ann.send(Server.people.set_disabled(ann_id, true)) fails e and e.kind is :forbidden
  })
}

test "a disabled writer's verse goes on and sells, and they get no mail about it afterward"
    with scenarios, test_tabs {
  play(() => {
    (Cake { birch, .. }, admin) = (cake(), signed_in("admin"))
    (ann_id, since) = (id_of(admin, "ann"), after_mail())
    admin.send(Server.people.set_disabled(ann_id, true))
    skip_days(10)
    birch.editor.send(Server.desk.buy(first_offer(birch.editor)))
    wait(1m)
    admin.send(Server.people.set_disabled(ann_id, false))
    wait(15m)
    expect subjects(since, ["ann", "birch"]) == [[], [one_waiting]]

    sales = signed_in("ann").open_tab("/sales")
    expect sales.texts(css(".row-link")) == ["Cake"]
    expect sales.texts(css("tbody td:not(:has(.verse-label))"))
      == ["ann", "Birch", "Mar 11, 2027", "$150.00"]
  })
}

test "a role isn't changed from a screen that's behind" with scenarios {
  play(() => {
    ((_, ann_id), admin) = (invited("ann", :newcomer), signed_in("admin"))
    change = Edit.of(Post {}, Post { role: :admin })
    expect admin.send(Server.people.set_post(ann_id, change)) fails e
      and e.code == "changed_elsewhere"
  })
}
