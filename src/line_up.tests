import calls { Edit }
import tasks
import test_tabs { BrowserTab, css }
import server/scenarios { becomes_true, checkpoint, day, move_clock, wait }
import ./account { signed_in }
import ./batches
import ./desk
import ./main { play }
import ./people { invited }
import ./roles { Role }
import ./studio {
  Cake, Cast, add_publisher, after_mail, cake, cast, details, drafted, first_offer, house, one_back,
  one_waiting, pause, send_batch, sent_out, skip_days, subjects, titles_at, turns_shown, worded,
}
import ./verses { Details }
import ./tracking

test "a verse isn't sent out to nobody, twice, or from a screen that's behind" with scenarios {
  play(() => {
    ((ann, _), alder) = (invited("ann"), add_publisher("Alder"))
    empty = drafted(ann, details("Candles"), [])
    expect ann.send(Server.line_up.send_out(Seen.of(empty))) fails e
      and e.message == "Line up at least one publisher first."

    ann.send(Server.line_up.add(empty.id, alder))
    expect ann.send(Server.line_up.send_out(Seen.of(empty))) fails e
      and e.code == "changed_elsewhere"

    sending = Server.line_up.send_out(Seen.of(Plan { ..empty, waiting: [alder] }))
    ann.send(sending)
    expect ann.send(sending) fails e and e.message == "This verse is already out with a publisher."
  })
}

test "a publisher that's paused or made up can't be lined up" with scenarios, test_tabs {
  play(() => {
    ((ann, _), alder) = (invited("ann"), add_publisher("Alder"))
    pause(alder, "Alder")
    expect drafted(ann, details("Candles"), [alder]) fails e
      and e.message == "Alder isn't taking new verses for now."
    expect drafted(ann, details("Candles"), ["nobody"]) fails e and e.kind is :invalid
    tab = ann.open_tab("/verses/{drafted(ann, details("Candles"), []).id}")
    expect tab.is_visible("Next in line") and not tab.is_visible("Line up Alder")
  })
}

test "the same words can't be out under two titles" with scenarios {
  play(() => {
    ((ann, _), alder, birch) = (invited("ann"), add_publisher("Alder"), add_publisher("Birch"))
    _ = sent_out(ann, details("Candles"), [alder])
    text = each(" the words\nof CANDLES", "The words\u{a0}of Candles", "The wordsof Candles")
    twin = drafted(ann, Details { ..details("Cake"), text }, [birch])
    expect ann.send(Server.line_up.send_out(Seen.of(twin))) fails e
      and e.message == "“Candles” has the same words, and is already out or sold."
    wait(day * 10)
    ann.send(Server.line_up.send_out(Seen.of(twin)))
  })
}

test "a verse with a curly apostrophe waits until its twin is back, and keeps its punctuation"
    with scenarios, test_tabs {
  play(() => {
    ((ann, _), alder, birch) = (invited("ann"), house("Alder"), house("Birch"))
    _ = sent_out(ann, worded("Best", "You're the best, Mom."), [alder.id])
    (twin, since) = (drafted(ann, worded("Mom", "You’re the best, Mom."), [birch.id]), checkpoint())
    expect ann.send(Server.line_up.send_out(Seen.of(twin))) fails e
      and e.message == "“Best” has the same words, and is already out or sold."
    expect subjects(since, ["birch"]) == [[]]
    expect birch.editor.send(Server.desk.offers()).offers.is_empty()
    expect ann.send(Server.tracking.one(twin.id)).plan == twin

    alder.editor.send(Server.desk.pass(first_offer(alder.editor), ""))
    ann.send(Server.line_up.send_out(Seen.of(twin)))
    expect birch.editor.open_tab("/").is_visible("You’re the best, Mom.")
    expect subjects(since, ["birch"]) == [[one_waiting]]
  })
}

test "a verse that's out or sold isn't sent out again with other punctuation" with scenarios {
  (first, second) = each(
    ("Forty... and fabulous - just like you!", "Forty… and fabulous — just like you"),
    ("¡Feliz cumpleaños, mamá!", "«Feliz cumpleaños mamá»"),
    ("お誕生日、おめでとう。", "「お誕生日おめでとう」"),
    ("?!", "…"),
  )

  is_sold = each(false, true)
  play(() => {
    ((ann, _), alder, birch) = (invited("ann"), house("Alder"), add_publisher("Birch"))
    _ = sent_out(ann, worded("First", first), [alder.id])
    if is_sold {
      alder.editor.send(Server.desk.buy(first_offer(alder.editor)))
    }

    expect sent_out(ann, worded("Second", second), [birch]) fails e
      and e.message == "“First” has the same words, and is already out or sold."
  })
}

test "a verse that's out or sold isn't sent out again in capitals, or with another dot on an i"
    with scenarios {
  (first, second) = each(
    ("İyi ki doğdun, canım", "İYİ Kİ DOĞDUN, CANIM"),
    ("İyi ki doğdun, canım", "iyi ki doğdun, canım"),
    ("Kır", "Kir"),
    ("Liebe Grüße", "LIEBE GRÜSSE"),
  )

  is_sold = each(false, true)
  play(() => {
    Cast { ann, alder, birch, usual, .. } = cast()
    _ = sent_out(ann, worded("First", first), [alder.id])
    if is_sold {
      alder.editor.send(Server.desk.buy(first_offer(alder.editor)))
    }

    twin = drafted(ann, worded("Second", second), [birch.id])
    expect ann.send(Server.line_up.send_out(Seen.of(twin))) fails e
      and e.message == "“First” has the same words, and is already out or sold."
    expect ann.send(Server.batches.preview(usual.id, [twin.id]))[0].fault
      == "“Second” has the same words as “First”, which is already out or sold."
  })
}

test "a batch can't have a Turkish verse and the same in capitals" with scenarios {
  play(() => {
    Cast { ann, usual, .. } = cast()
    first = drafted(ann, worded("First", "İyi ki doğdun, canım"), [])
    second = drafted(ann, worded("Second", "İYİ Kİ DOĞDUN, CANIM"), [])
    expect send_batch(ann, usual, [first.id, second.id]) fails e
      and e.message.starts_with("“Second” has the same words as “First”, which is in this batch")
  })
}

test "verses that differ in a letter, an accent, a digit, a symbol or an emoji are out at once"
    with scenarios {
  (first, second) = each(
    ("¡Feliz cumpleaños, mamá!", "Feliz cumpleaños, papá"),
    ("Happy 40th!", "Happy 50th!"),
    ("Love you 🌹", "Love you 🎂"),
    ("Café for two", "Cafe for two"),
    ("Sí", "Si"),
    ("İyi ki doğdun, canım", "Iyi ki dogdun, canim"),
    ("You + me", "You = me"),
    // These two emoji are spelled with a # and a *, which are punctuation by themselves.
    ("My #\u{fe0f}\u{20e3}", "My *\u{fe0f}\u{20e3}"),
  )

  play(() => {
    ((ann, _), alder) = (invited("ann"), house("Alder"))
    _ = sent_out(ann, worded("First", first), [alder.id])
    _ = sent_out(ann, worded("Second", second), [alder.id])
    expect alder.editor.send(Server.desk.offers()).offers.size == 2
  })
}

test "another writer's verse isn't a twin, even for an admin who can read it" with scenarios {
  (role, text) =
    (each(Role.writer, Role.admin), each("You’re the best, Mom.", "You're the best, Mom."))
  play(() => {
    ((ann, _), (bob, _), alder) = (invited("ann"), invited("bob", role), house("Alder"))
    _ = sent_out(ann, worded("Best", "You're the best, Mom."), [alder.id])
    _ = sent_out(bob, worded("Mom", text), [alder.id])
    expect alder.editor.send(Server.desk.offers()).offers.size == 2
  })
}

test "of two twins that are sent out at the same time, just one goes" with scenarios {
  play(() => {
    ((ann, _), alder) = (invited("ann"), house("Alder"))
    sendings = ["You're the best", "You’re the best"].map(text => {
      Server.line_up.send_out(Seen.of(drafted(ann, worded("Best", text), [alder.id])))
    })

    simulate(only: [], () => {
      expect tasks.map_index(2, i => ann.post_call(sendings[i]).status()).sorted() == [200, 400]
      expect alder.editor.send(Server.desk.offers()).offers.size == 1
    })
  })
}

// What a verse is made of, in some of the ways that it can be typed.
table Sign | spellings: List<Text> {
  e        | ["e", "E"]
  accented | ["é", "É", "e\u{301}", "E\u{301}"]
  dotted_e | ["ė", "Ė", "e\u{307}"]
  i        | ["i", "I", "ı", "İ", "i\u{307}", "I\u{307}"]
  acute_i  | ["í", "Í", "ı\u{301}", "İ\u{301}"]
  low_dot  | ["ị", "Ị", "ı\u{323}", "İ\u{323}"]
  sharp_s  | ["ß", "ẞ", "ss", "SS"]
  cyrillic | ["ж", "Ж"]
  four     | ["4"]
  plus     | ["+"]
  rose     | ["🌹"]
  hash_key | ["#\u{fe0f}\u{20e3}", "#\u{20e3}"]
  star_key | ["*\u{fe0f}\u{20e3}", "*\u{20e3}"]
}

// Unicode's spaces and line breaks, and those that have no width.
const spaces = " \t\n\r\u{85}\u{a0}\u{1680}\u{2002}\u{2009}\u{200b}\u{2028}\u{202f}\u{3000}\u{feff}"
const punctuation = "'’\"“”.…,-—_()!?#*&¡«»。、「」؟।"

// Each sign comes with how it's typed: in which spelling, and with what after it.
fn typed(signs: [(Sign, u8, List<u8>)]) -> Text {
  fillers = "{spaces}{punctuation}".chars.list()
  var text = ""
  for (sign, spelling, after) in signs {
    text.add(sign.spellings[Int(spelling) % sign.spellings.size])
    for n in after { text.push_char(fillers[Int(n) % fillers.size]) }
  }

  text
}

test "two verses are twins just when they have the same letters, digits, symbols and emoji" (
  one: List<(Sign, u8, List<u8>)>,
  other: List<(Sign, u8, List<u8>)>,
) {
  expect plain(typed(one)) == plain(one.map(it => it.0.spellings[0]).join(""))
  expect (plain(typed(one)) == plain(typed(other)))
    == (one.map(it => it.0) == other.map(it => it.0))
}

test "of all Unicode's characters, just the punctuation, spaces and invisible ones don't count" {
  set_time_limit(2m)
  var uncounted = Set<Int>()
  for property in ["Punctuation", "White_Space", "Default_Ignorable_Code_Point"] {
    ranges = unicode.property_ranges(property) else panic("Unicode has that property")
    for range in ranges.chunks(2) {
      for code in range[0]..=range[1] { _ = uncounted.add(code) }
    }
  }

  for code in 0..=0x10ffff {
    c = Char.of(u32(code)) else continue
    text = "a{c}b"
    counted = if c is 'İ' | 'ı' { "aib" } else { unicode.name_key(text) }
    expect (code, plain(text)) == (code, if uncounted.has(code) { "ab" } else { counted })
  }
}

// Unicode's usual rules pair I with i. Turkish pairs it with ı, and İ with i.
test "every letter is the same as its capital and its small letter, by the usual rules or Turkish" {
  ranges = unicode.property_ranges("Cased") else panic("Unicode has that property")
  for range in ranges.chunks(2) {
    for code in range[0]..=range[1] {
      letter = "{Char.of(u32(code)) else panic("a letter is a character")}"
      for retyped in [
        unicode.upper(letter),
        unicode.lower(letter),
        unicode.upper(letter.replace("i", "İ")),
        unicode.lower(letter.replace("I", "ı").replace("İ", "i")),
      ] {
        expect (letter, plain(retyped)) == (letter, plain(letter))
      }
    }
  }
}

// ## Through the page

test "a writer lines up publishers, reorders them and sends the verse out"
    with scenarios, test_tabs {
  play(() => {
    for name in ["Alder", "Birch", "Cedar", "Dogwood"] { _ = add_publisher(name) }
    (ann, _) = invited("ann")
    tab = ann.open_tab("/verses/{drafted(ann, details("Candles"), []).id}")
    for name in ["Cedar", "Dogwood", "Alder", "Birch"] { tab.click("Line up {name}") }
    tab.click("Remove Dogwood")
    expect tab.texts(css(".candidates button")) == ["Dogwood (no editors yet)"]
    tab.set_network(:late_request(1s))
    tab.press_in("Move Alder", "space")
    tab.press("up")
    tab.press("space")
    expect tab.texts(css(".stop strong")) == ["Alder", "Cedar", "Birch"]
    wait(2s)
    expect turns_shown(tab)
      == ["Alder: Mar 1 to Mar 11", "Cedar: Mar 11 to Mar 21", "Birch: Mar 21 to Mar 31"]

    skip_days(1)
    tab.click("Send to Alder")
    expect tab.has_text(css("dialog"), "They'll have 10 days to buy it for $150.00.")
    tab.click("Send it out")
    expect turns_shown(tab)
      == ["Alder: Has it until Mar 12", "Cedar: Mar 12 to Mar 22", "Birch: Mar 22 to Apr 1"]
    expect tab.has_text(css(".summary"), "it runs out of buyers on Apr 1, 2027, 9:0")
    expect tab.has_text(css(".summary"), "could put it off until Apr 10, 2027")
    expect tab.is_visible("With Alder now") and tab.is_visible("9 days, 23 hours left")
    expect not tab.is_visible("Edit") and not tab.is_visible("Delete")
  })
}

test "an open screen follows the verse until it's back, and it can then go out again"
    with scenarios, test_tabs {
  play(() => {
    ((ann, _), alder, birch) = (invited("ann"), add_publisher("Alder"), add_publisher("Birch"))
    tab = ann.open_tab("/verses/{sent_out(ann, details("Candles"), [alder, birch])}")
    skip_days(17)
    expect tab.is_visible("With Birch now") and tab.is_visible("2 days, 23 hours left")
    expect turns_shown(tab) == ["Alder: Ran out of time on Mar 11", "Birch: Has it until Mar 21"]
    expect tab.attribute(css(".track > span"), "style") == "width: 29%;"

    skip_days(5)
    expect tab.has_text(css(".summary"), "It came back on Mar 21")
    expect tab.texts(css(".candidates button"))
      == ["Alder (has seen it) (no editors yet)", "Birch (has seen it) (no editors yet)"]
    tab.click("Line up Alder")
    tab.click("Send to Alder")
    tab.click("Send it out")
    expect turns_shown(tab)[2] == "Alder: Has it until Apr 2"
  })
}

test "a verse whose line-up is emptied stays with its publisher, and then comes back"
    with scenarios, test_tabs {
  play(() => {
    Cake { id, ann, alder, .. } = cake()
    (since, tab) = (after_mail(), ann.open_tab("/verses/{id}"))
    tab.click("Remove Cedar")
    tab.click("Remove Birch")
    expect tab.has_text(css(".summary"), "it runs out of buyers on Mar 11, 2027")
    expect tab.has_text(css(".summary"), "could put it off until Mar 14, 2027")
    expect tab.is_visible(
      "Nobody is waiting, so the verse comes back to you if this turn ends with no sale."
    )

    move_clock(day * 10 - 1m)
    expect titles_at(alder) == ["Cake"]
    wait(1m)
    expect titles_at(alder).is_empty() and tab.texts(css(".summary h2")) == ["Out of buyers"]
    expect subjects(since, ["ann", "birch", "cedar"]) == [[one_back], [], []]
  })
}

test "the last publisher's extension leaves no later date to mention" with scenarios, test_tabs {
  play(() => {
    ((ann, _), alder) = (invited("ann"), house("Alder"))
    id = sent_out(ann, details("Candles"), [alder.id])
    alder.editor.send(Server.desk.extend(first_offer(alder.editor)))
    summary = ann.open_tab("/verses/{id}").texts(css(".summary p"))[0]
    expect summary.contains("on Mar 14, 2027") and summary.ends_with("A pass brings that forward.")
  })
}

test "a publisher whose turn has begun can't be removed from an old screen"
    with scenarios, test_tabs {
  play(() => {
    ((ann, _), alder, birch) = (invited("ann"), add_publisher("Alder"), add_publisher("Birch"))
    id = sent_out(ann, details("Candles"), [alder, birch])
    wait(day * 10 - 10s)
    tab = ann.open_tab("/verses/{id}")
    tab.set_network(:offline)
    wait(15s)
    tab.click("Remove Birch")
    tab.set_network(:ok)
    expect becomes_true(20s, () => tab.has_text(css("body"), "turn has already begun"))
    expect ann.send(Server.tracking.one(id)).stops[1].outcome is :reading
  })
}

test "an admin sees another's line-up, with nothing to press" with scenarios, test_tabs {
  play(() => {
    id = drafted(invited("ann").0, details("Candles"), [add_publisher("Alder")]).id
    tab = signed_in("admin").open_tab("/verses/{id}")
    expect turns_shown(tab) == ["Alder: Mar 1 to Mar 11"]
    expect tab.count(css("main button, main a")) == 0
  })
}
