import calls
import test_tabs { BrowserTab, css }
import server/scenarios { TestClient, becomes_true }
import ./account { signed_in }
import ./desk
import ./journey { Price }
import ./main { play }
import ./people { invited }
import ./studio { House, change_post, editor_at, first_offer, house, priced, sent_out, skip_days }

fn sell(writer: TestClient, title: Str, price: Price, buyer: House) {
  _ = sent_out(writer, priced(title, price), [buyer.id])
  skip_days(1)
  buyer.editor.send(Server.desk.buy(first_offer(buyer.editor)))
}

// Every cell but the first of each row, which is the verse.
fn cells(tab: BrowserTab) -> List<Text> { tab.texts(css("tbody td:not(:has(.verse-label))")) }

test "each side sees its own sales, newest first, and their total" with scenarios, test_tabs {
  play(() => {
    ((ann, _), (bo, _)) = (invited("ann"), invited("bo"))
    (alder, birch) = (house("Alder"), house("Birch"))
    sell(ann, "Candles", 100.10, alder)
    sell(bo, "Soup", 20.00, alder)
    sell(ann, "Cake", 3.00, birch)
    _ = sent_out(ann, priced("Unsold", 999.00), [alder.id])

    // A purchase outlasts the turn that it was made in.
    skip_days(20)
    buyer = alder.editor.open_tab("/purchases")
    expect buyer.texts(css(".row-link")) == ["Soup", "Candles"]
    expect cells(buyer)
      == ["bo", "alder", "Mar 3, 2027", "$20.00", "ann", "alder", "Mar 2, 2027", "$100.10"]
    expect buyer.texts(css(".stats dd")) == ["2", "$120.10"]
    buyer.click("Candles")
    expect buyer.texts(css("dialog blockquote")) == ["The words of Candles"]
    expect buyer.has_text(css("dialog"), "alder bought this for Alder on Mar 2, 2027")

    writer = ann.open_tab("/sales")
    expect cells(writer)
      == ["ann", "Birch", "Mar 4, 2027", "$3.00", "ann", "Alder", "Mar 2, 2027", "$100.10"]
    expect writer.texts(css(".stats dd")) == ["2", "$103.10"]

    office = signed_in("admin").open_tab("/sales")
    expect office.texts(css(".stats dd")) == ["3", "$123.10"]
    office.type("Search", "Birch")
    expect office.texts(css(".stats dd")) == ["1", "$3.00"]
  })
}

test "there's a word for those with nothing sold, and each list is for its own side"
    with scenarios, test_tabs {
  play(() => {
    ((ann, _), alder) = (invited("ann"), house("Alder"))
    _ = sent_out(ann, priced("Unsold", 5.00), [alder.id])
    expect ann.open_tab("/sales").is_visible("No sales yet")
    expect alder.editor.open_tab("/purchases").is_visible("No purchases yet")
    expect ann.open_tab("/purchases").is_visible("That's only for a publisher's editors.")
    expect alder.editor.open_tab("/sales").is_visible("That's only for the studio's writers.")
  })
}

test "an open receipt goes when its reader moves to another publisher" with scenarios, test_tabs {
  play(() => {
    ((ann, _), alder, birch) = (invited("ann"), house("Alder"), house("Birch"))
    (al, al_id) = invited("al", :editor, alder.id)
    sell(ann, "Candles", 5.00, alder)
    sell(ann, "Cake", 5.00, birch)
    tab = al.open_tab("/purchases")
    tab.click("Candles")

    change_post(al_id, editor_at(alder.id), editor_at(birch.id))
    expect becomes_true(5s, () => tab.texts(css(".row-link")) == ["Cake"])
    expect tab.count(css("dialog")) == 0
  })
}
