import calls { Seen }
import tasks
import test_tabs
import server/scenarios { checkpoint, day, wait }
import ./batches
import ./desk
import ./journey { Journey }
import ./line_up
import ./main { play }
import ./people { invited }
import ./roles { Role }
import ./state { Words }
import ./studio {
  Cast, add_publisher, cast, details, drafted, first_offer, house, one_waiting, send_batch,
  sent_out, subjects, worded,
}
import ./tracking
import ./verses { Details }

test "the same words can't be out under two titles" with scenarios {
  play(() => {
    ((ann, _), alder, birch) = (invited("ann"), add_publisher("Alder"), add_publisher("Birch"))
    _ = sent_out(ann, details("Candles"), [alder])
    text = each(" the words\nof CANDLES", "The words\u{a0}of Candles", "The wordsof Candles")
    retyped = drafted(ann, Details { ..details("Cake"), text }, [birch])
    expect ann.send(Server.line_up.send_out(Seen.of(retyped))) fails e
      and e.message == "“Candles” has the same words, and is already out or sold."
    wait(day * 10)
    ann.send(Server.line_up.send_out(Seen.of(retyped)))
  })
}

test "a verse with a curly apostrophe waits until the one that it copies is back, and keeps its punctuation"
    with scenarios, test_tabs {
  play(() => {
    ((ann, _), alder, birch) = (invited("ann"), house("Alder"), house("Birch"))
    _ = sent_out(ann, worded("Best", "You're the best, Mom."), [alder.id])
    (retyped, since) =
      (drafted(ann, worded("Mom", "You’re the best, Mom."), [birch.id]), checkpoint())
    expect ann.send(Server.line_up.send_out(Seen.of(retyped))) fails e
      and e.message == "“Best” has the same words, and is already out or sold."
    expect subjects(since, ["birch"]) == [[]]
    expect birch.editor.send(Server.desk.offers()).offers.is_empty()
    expect ann.send(Server.tracking.one(retyped.id)).plan == retyped

    alder.editor.send(Server.desk.pass(first_offer(alder.editor), ""))
    ann.send(Server.line_up.send_out(Seen.of(retyped)))
    expect birch.editor.open_tab("/").is_visible("You’re the best, Mom.")
    expect subjects(since, ["birch"]) == [[one_waiting]]
  })
}

test "a verse that's out or sold isn't sent out again with other punctuation" with scenarios {
  (first, second) = each(
    ("Forty... and fabulous - just like you!", "Forty… and fabulous — just like you"),
    ("¡Feliz cumpleaños, mamá!", "«Feliz cumpleaños mamá»"),
    ("お誕生日、おめでとう。", "「お誕生日おめでとう」"),
    ("?!", "…"),
  )

  is_sold = each(false, true)
  play(() => {
    ((ann, _), alder, birch) = (invited("ann"), house("Alder"), add_publisher("Birch"))
    _ = sent_out(ann, worded("First", first), [alder.id])
    if is_sold {
      alder.editor.send(Server.desk.buy(first_offer(alder.editor)))
    }

    expect sent_out(ann, worded("Second", second), [birch]) fails e
      and e.message == "“First” has the same words, and is already out or sold."
  })
}

test "a verse that's out or sold isn't sent out again in capitals, or with another dot on an i"
    with scenarios {
  (first, second) = each(
    ("İyi ki doğdun, canım", "İYİ Kİ DOĞDUN, CANIM"),
    ("İyi ki doğdun, canım", "iyi ki doğdun, canım"),
    ("Kır", "Kir"),
    ("Liebe Grüße", "LIEBE GRÜSSE"),
  )

  is_sold = each(false, true)
  play(() => {
    Cast { ann, alder, birch, usual, .. } = cast()
    _ = sent_out(ann, worded("First", first), [alder.id])
    if is_sold {
      alder.editor.send(Server.desk.buy(first_offer(alder.editor)))
    }

    retyped = drafted(ann, worded("Second", second), [birch.id])
    expect ann.send(Server.line_up.send_out(Seen.of(retyped))) fails e
      and e.message == "“First” has the same words, and is already out or sold."
    expect ann.send(Server.batches.preview(usual.id, [retyped.id]))[0].fault
      == "“Second” has the same words as “First”, which is already out or sold."
  })
}

test "a batch can't have a Turkish verse and the same in capitals" with scenarios {
  play(() => {
    Cast { ann, usual, .. } = cast()
    first = drafted(ann, worded("First", "İyi ki doğdun, canım"), [])
    second = drafted(ann, worded("Second", "İYİ Kİ DOĞDUN, CANIM"), [])
    expect send_batch(ann, usual, [first.id, second.id]) fails e
      and e.message.starts_with("“Second” has the same words as “First”, which is in this batch")
  })
}

test "verses that differ in a letter, an accent, a digit, a symbol or an emoji are out at once"
    with scenarios {
  (first, second) = each(
    ("¡Feliz cumpleaños, mamá!", "Feliz cumpleaños, papá"),
    ("Happy 40th!", "Happy 50th!"),
    ("Love you 🌹", "Love you 🎂"),
    ("Café for two", "Cafe for two"),
    ("Sí", "Si"),
    ("İyi ki doğdun, canım", "Iyi ki dogdun, canim"),
    ("You + me", "You = me"),
    // These two emoji are spelled with a # and a *, which are punctuation by themselves.
    ("My #\u{fe0f}\u{20e3}", "My *\u{fe0f}\u{20e3}"),
  )

  play(() => {
    ((ann, _), alder) = (invited("ann"), house("Alder"))
    _ = sent_out(ann, worded("First", first), [alder.id])
    _ = sent_out(ann, worded("Second", second), [alder.id])
    expect alder.editor.send(Server.desk.offers()).offers.size == 2
  })
}

test "another writer's verse isn't a copy, even for an admin who can read it" with scenarios {
  (role, text) =
    (each(Role.writer, Role.admin), each("You’re the best, Mom.", "You're the best, Mom."))
  play(() => {
    ((ann, _), (bob, _), alder) = (invited("ann"), invited("bob", role), house("Alder"))
    _ = sent_out(ann, worded("Best", "You're the best, Mom."), [alder.id])
    _ = sent_out(bob, worded("Mom", text), [alder.id])
    expect alder.editor.send(Server.desk.offers()).offers.size == 2
  })
}

test "of two copies that are sent out at the same time, just one goes" with scenarios {
  play(() => {
    ((ann, _), alder) = (invited("ann"), house("Alder"))
    sendings = ["You're the best", "You’re the best"].map(text => {
      Server.line_up.send_out(Seen.of(drafted(ann, worded("Best", text), [alder.id])))
    })

    simulate(only: [], () => {
      expect tasks.map_index(2, i => ann.post_call(sendings[i]).status()).sorted() == [200, 400]
      expect alder.editor.send(Server.desk.offers()).offers.size == 1
    })
  })
}

// Only an earlier release could have let out all three.
test "of several copies that are out, a search names the oldest or the newest" {
  out = journey.with_alder()
  own = ["Draft", "Oldest", "Middle", "Newest", "Back"].map(title => OpenVerse {
    id: title,
    writer_id: "ann",
    words: Words { title, occasion: :birthday, text: "Joy!" },
    journey: if title is "Draft" | "Back" { Journey { terms: out.terms } } else { out },
  })

  texts = each<List<Text>>(["joy"], ["cake", "joy", "joy"])
  expect titles_among(own, texts, :oldest).values() == ["Oldest"]
  expect titles_among(own, texts, :newest).values() == ["Newest"]
}

// ## Which words are the same

// What a verse is made of, in some of the ways that it can be typed.
table Sign | spellings: List<Text> {
  e        | ["e", "E"]
  accented | ["é", "É", "e\u{301}", "E\u{301}"]
  dotted_e | ["ė", "Ė", "e\u{307}"]
  i        | ["i", "I", "ı", "İ", "i\u{307}", "I\u{307}"]
  acute_i  | ["í", "Í", "ı\u{301}", "İ\u{301}"]
  low_dot  | ["ị", "Ị", "ı\u{323}", "İ\u{323}"]
  sharp_s  | ["ß", "ẞ", "ss", "SS"]
  cyrillic | ["ж", "Ж"]
  four     | ["4"]
  plus     | ["+"]
  rose     | ["🌹"]
  hash_key | ["#\u{fe0f}\u{20e3}", "#\u{20e3}"]
  star_key | ["*\u{fe0f}\u{20e3}", "*\u{20e3}"]
}

// Unicode's spaces and line breaks, and those that have no width.
const spaces = " \t\n\r\u{85}\u{a0}\u{1680}\u{2002}\u{2009}\u{200b}\u{2028}\u{202f}\u{3000}\u{feff}"
const punctuation = "'’\"“”.…,-—_()!?#*&¡«»。、「」؟।"

// Each sign comes with how it's typed: in which spelling, and with what after it.
fn typed(signs: [(Sign, u8, List<u8>)]) -> Text {
  fillers = "{spaces}{punctuation}".chars.list()
  var text = ""
  for (sign, spelling, after) in signs {
    text.add(sign.spellings[Int(spelling) % sign.spellings.size])
    for n in after { text.push_char(fillers[Int(n) % fillers.size]) }
  }

  text
}

test "two verses are copies just when they have the same letters, digits, symbols and emoji" (
  one: List<(Sign, u8, List<u8>)>,
  other: List<(Sign, u8, List<u8>)>,
) {
  expect plain(typed(one)) == plain(one.map(it => it.0.spellings[0]).join(""))
  expect (plain(typed(one)) == plain(typed(other)))
    == (one.map(it => it.0) == other.map(it => it.0))
}

test "of all Unicode's characters, just the punctuation, spaces and invisible ones don't count" {
  set_time_limit(2m)
  var uncounted = Set<Int>()
  for property in ["Punctuation", "White_Space", "Default_Ignorable_Code_Point"] {
    ranges = unicode.property_ranges(property) else panic("Unicode has that property")
    for range in ranges.chunks(2) {
      for code in range[0]..=range[1] { _ = uncounted.add(code) }
    }
  }

  for code in 0..=0x10ffff {
    c = Char.of(u32(code)) else continue
    text = "a{c}b"
    counted = if c is 'İ' | 'ı' { "aib" } else { unicode.name_key(text) }
    expect (code, plain(text)) == (code, if uncounted.has(code) { "ab" } else { counted })
  }
}

// Unicode's usual rules pair I with i. Turkish pairs it with ı, and İ with i.
test "every letter is the same as its capital and its small letter, by the usual rules or Turkish" {
  ranges = unicode.property_ranges("Cased") else panic("Unicode has that property")
  for range in ranges.chunks(2) {
    for code in range[0]..=range[1] {
      letter = "{Char.of(u32(code)) else panic("a letter is a character")}"
      for retyped in [
        unicode.upper(letter),
        unicode.lower(letter),
        unicode.upper(letter.replace("i", "İ")),
        unicode.lower(letter.replace("I", "ı").replace("İ", "i")),
      ] {
        expect (letter, plain(retyped)) == (letter, plain(letter))
      }
    }
  }
}
