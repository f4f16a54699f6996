// What the server saves, and the rules that it follows. Rows are held in memory, and each change is
// synced to a log on disk before the reply is sent.
import server/members
import server/private_rows { Private }
import server/saved_state
import server/store
import ../share/occasion { Occasion }
import ./journey { Journey }
import ./news { Letter }
import ./roles { Role }
import ./verse_rules { Actor }

// A form shows the message that follows each `where`.
pub type UserName = Text
  where not it.is_blank() and it.char_count() <= 100, "Enter a name of up to 100 characters."

pub type Wants = Text where it.char_count() <= 300, "Keep this to 300 characters."

// A company that buys verses. One that's paused can't be added to a line-up.
pub data Publisher { name: UserName, wants: Wants, is_paused: Bool = false }

pub type Title = Text
  where not it.is_blank() and it.char_count() <= 80, "Enter a title of up to 80 characters."

pub type Lines = Text
  where not it.is_blank() and it.char_count() <= 1_000, "Enter a verse of up to 1,000 characters."

pub data Words { title: Title, occasion: Occasion, text: Lines }

// The words are what a publisher pays for, so only access.stet can look inside them.
pub data Verse { writer_id: Text, words: Private<Words>, journey: Journey }

// `in_line` has each publisher who has the verse, or will get it if time just passes.
pub data VerseIndexes {
  writer: store.Index<Text>,
  in_line: store.Index<Text>,
  buyer: store.Index<Text>,
  deadline: store.Due,
}

pub VerseIndexes is store.Indexes<Text, Verse> {
  fn add_keys(edit self, _id: Text, verse: Verse) {
    // The proofs that a list misses no verse rest on these.
    claim every id: Text {
      @in_line.has(id)
        == ((old @in_line).has(id)
          or (verse.journey.stage is :offered(turn)
            and (turn.publisher_id == id or verse.journey.waiting.has(id))))
    }

    claim every id: Text {
      @buyer.has(id)
        == ((old @buyer).has(id)
          or (verse.journey.stage is :sold(sale) and sale.turn.publisher_id == id))
    }

    claim every id: Text {
      @writer.has(id) == ((old @writer).has(id) or verse.writer_id == id)
    }

    @writer.add(verse.writer_id)
    if verse.journey.stage is :sold(sale) { @buyer.add(sale.turn.publisher_id) }
    if verse.journey.stage is :offered(turn) {
      @deadline.add(turn.ends)
      @in_line.add(turn.publisher_id)
      for publisher_id in verse.journey.waiting { @in_line.add(publisher_id) }
    }
  }
}

pub type LineUpName = Text
  where not it.is_blank() and it.char_count() <= 60, "Enter a name of up to 60 characters."

// Publishers in the order that a writer likes to try them. A verse that's sent with it gets a copy.
pub data SavedLineUp { name: LineUpName, publisher_ids: List<Text> }
  where 1 <= publisher_ids.size == Set.of(publisher_ids).size

pub type State {
  // By user id. Show these to others, and not email addresses.
  pub names: store.Table<Text, UserName> = store.Table(),
  pub publishers: store.Table<Text, Publisher> = store.Table(),  // by id

  // The id of the publisher that each editor speaks for, by user id.
  pub editors: store.Table<Text, Text> = store.Table(),
  pub verses: store.Table<Text, Verse, store.InMemory, VerseIndexes> = store.Table(),  // by id

  // By their owner's id, and then their own.
  pub line_ups: store.Table<(Text, Text), SavedLineUp> = store.Table(),

  // Letters about a turn that has run out, until they're queued. By its deadline and verse's id.
  pub held_letters: store.Table<(Moment, Text), List<Letter>> = store.Table(),
}

pub State is store.Tables

pub fn State.publisher_name(self, id: Str) -> Text { @publishers.get(id)?.name else "" }

pub const database = saved_state.Database<State>.new()

// Users sign in with an email address that they've shown is theirs. Their session is in a cookie.
pub const store_options: saved_state.Options = saved_state.Options {
  members: members.Options {
    token_transport: :cookie,
    names: :confirmed_emails,
    // So that an admin who leaves can be removed by another. Any admin can then demote or disable
    // the rest.
    top_role: Role.admin.rank(),
  },
}

pub State is saved_state.Stored {
  keeps_members = true
  keeps_jobs = true
  staff_role = Role.admin.rank()  // The lowest rank for an export that takes `Staff`.

  // This runs after every change, whichever mutation, job or sign-up made it. If a rule is broken,
  // nothing is saved. Each `keeps_rule` is also proved. The tests break each one on purpose.
  fn rules(before: State, after: State, edit tx: saved_state.Tx) {
    State { names, publishers, editors, verses: _, line_ups, held_letters: _ } = after

    only_own_name = names.all_changes(before.names, (member_id, _, _) => member_id == tx.user_id)
    tx.guard_rule(
      "only an admin can set someone else's name",
      only_own_name or tx.role >= Role.admin.rank(),
    )

    publishers_stay = publishers.all_changes(before.publishers, (_, _, publisher) => {
      tx.role >= Role.admin.rank() and publisher is not none
    })

    kept_publishers =
      tx.keeps_rule("only an admin changes a publisher, and nobody removes one", publishers_stay)
    proved require kept_publishers

    admin_chooses = editors.all_changes(before.editors, (_, _, _) => tx.role >= Role.admin.rank())
    kept_editors = tx.keeps_rule("only an admin says who speaks for a publisher", admin_chooses)
    proved require kept_editors

    only_own_line_ups = line_ups.all_changes(before.line_ups, (key, _, _) => key.0 == tx.user_id)
    kept_line_ups = tx.keeps_rule("only its owner changes a saved line-up", only_own_line_ups)
    proved require kept_line_ups

    publisher_id = if tx.role == Role.editor.rank() { before.editors.get(tx.user_id) } else { none }
    actor = Actor { user_id: tx.user_id, publisher_id, now: tx.now }
    change = Change { before, after, actor }
    keep_rules_on_offers(change, edit tx)
    keep_rules_on_turns(change, edit tx)
    keep_rules_on_past_turns(change, edit tx)
  }

  // These run after every change too, and a new release first tries them on all the saved rows.
  fn invariants(before: State, after: State, edit checks: saved_state.Checks) {
    kept_once = checks.keeps_rule(
      "a publisher is in a line-up at most once",
      stays_true(before, after, journey => verse_rules.has_no_publisher_twice(journey)),
    )
    proved require kept_once

    kept_length = checks.keeps_rule(
      "a running turn ends after it starts",
      stays_true(before, after, journey => verse_rules.turn_has_a_length(journey)),
    )
    proved require kept_length

    kept_new_price = checks.keeps_rule(
      "a new price only waits while a verse is out",
      stays_true(before, after, journey => verse_rules.has_new_price_only_while_out(journey)),
    )
    proved require kept_new_price
  }
}

// ## The rules about verses
// Each has its own `proved require`, so that a proof that fails says which rule is broken.

fn keep_rules_on_offers(change: Change, edit tx: saved_state.Tx) {
  kept_ownership = tx.keeps_rule(
    "only its writer adds or deletes a verse, and not while it's out",
    change.after.verses.all_changes(
      change.before.verses,
      (_, was, verse) => verse_rules.only_writer_adds_or_deletes(was, verse, change.actor),
    ),
  )
  proved require kept_ownership

  kept_offer = tx.keeps_rule(
    "words and terms only change in their writer's hands, or by a new price as a turn ends",
    change.all_edits(verse_rules.offer_changes_only_between_turns),
  )
  proved require kept_offer

  kept_price = tx.keeps_rule(
    "only its writer sets a new price",
    change.all_edits(verse_rules.only_writer_sets_price),
  )
  proved require kept_price

  kept_sale = tx.keeps_rule(
    "a verse is sold once, to the publisher whose turn it is",
    change.all_edits(verse_rules.is_sold_once_and_in_turn),
  )
  proved require kept_sale
}

fn keep_rules_on_turns(change: Change, edit tx: saved_state.Tx) {
  kept_holder = tx.keeps_rule(
    "only whoever has a verse can move it on",
    change.all_edits(verse_rules.only_holder_moves_it),
  )
  proved require kept_holder

  kept_turns = tx.keeps_rule(
    "the next publisher gets a full turn at once, and can extend it once",
    change.all_edits(verse_rules.turns_are_full),
  )
  proved require kept_turns

  kept_line = tx.keeps_rule(
    "only its writer arranges a line-up",
    change.all_edits(verse_rules.only_writer_arranges_line),
  )
  proved require kept_line
}

fn keep_rules_on_past_turns(change: Change, edit tx: saved_state.Tx) {
  kept_past =
    tx.keeps_rule("past turns are never rewritten", change.all_edits(verse_rules.keeps_past_turns))
  proved require kept_past

  kept_record = tx.keeps_rule(
    "a turn is recorded when it ends, just as it was",
    change.all_edits(verse_rules.records_just_what_happened),
  )
  proved require kept_record

  // This isn't among the invariants, since an earlier release may have saved turns that overlap.
  kept_apart = tx.keeps_rule(
    "no two turns with a verse overlap",
    stays_true(change.before, change.after, journey => journey.is_in_order()),
  )
  proved require kept_apart
}

type Change { before: read State, after: read State, actor: Actor }

// Whether `holds` is true of each verse that has been edited, as it was and as it is.
fn Change.all_edits(self, holds: pure fn(Verse, Verse, Actor) -> Bool) -> Bool {
  @after.verses.all_changes(@before.verses, (_, old_verse, new_verse) => {
    (some(was), some(verse)) = (old_verse, new_verse) else return true
    holds(was, verse, @actor)
  })
}

// Whether `holds` is true of each new journey, and of each edited one that it was true of before.
fn stays_true(before: State, after: State, holds: pure fn(Journey) -> Bool) -> Bool {
  after.verses.all_changes(before.verses, (_, old_verse, new_verse) => {
    verse = new_verse else return true
    holds(verse.journey) or (old_verse is some(was) and not holds(was.journey))
  })
}
