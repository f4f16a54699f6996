import ./journey {
  Journey, PastTurn, Price, Sale, Terms, Turn, day, turn, turn_has_ended, with_alder,
}

test "a publisher can buy until the last moment of their turn, and no later" {
  var in_time = with_alder(), late = with_alder()
  in_time.buy("alder", "al", day(10) - 1us)
  expect in_time.as_of(day(99)).stage is :sold(sale) and sale.turn.publisher_id == "alder"
  expect late.buy("alder", "al", day(10)) fails e and e.message == turn_has_ended
}

test "a publisher can decide nothing before their turn" {
  var journey = with_alder()
  expect journey.buy("birch", "bea", day(9)) fails _
  expect journey.pass("birch", "", day(9)) fails _
  expect journey.extend("birch", day(9)) fails _
  expect journey == with_alder()
}

test "passing early starts the next full turn at once" {
  var journey = with_alder()
  journey.pass("alder", "Too sweet", day(2))
  expect journey.turn_at(day(2)) == turn("birch", 2, 12)
  expect journey.past == [PastTurn { turn: turn("alder", 0, 2), ending: :passed("Too sweet") }]
  expect journey.runs_out(day(2)) == day(22)
}

test "an extension is added to the deadline, once in each turn" {
  var journey = with_alder()
  journey.extend("alder", day(1))
  expect journey.extend("alder", day(12)) fails e and e.message.contains("already been extended")
  expect journey.runs_out(day(1)) == day(33) and journey.runs_out_at_latest(day(1)) == day(39)
  expect journey.turn_at(day(13)) == turn("birch", 13, 23)
  journey.extend("birch", day(13))
}

test "a publisher who is added after the verse has come back waits until it's sent out again" {
  var journey = with_alder()
  journey.line_up("dogwood", day(35))
  expect journey.turn_at(day(35)) is none
  journey.send_out(day(37))
  expect journey.turn_at(day(37)) == turn("dogwood", 37, 47)
}

test "only those who are still waiting can be moved or dropped" {
  var journey = with_alder()
  journey.line_up("dogwood", day(1))
  journey.move_in_line("dogwood", "cedar", day(1))
  expect journey.waiting == ["birch", "dogwood", "cedar"]
  expect journey.line_up(each("alder", "cedar"), day(1)) fails _
  expect journey.drop_from_line("birch", day(10)) fails e and e.message.contains("already begun")
  expect journey.drop_from_line("alder", day(10)) fails e and e.message.contains("no longer")
  expect journey.move_in_line("cedar", "birch", day(10)) fails _
}

test "a new price waits for the turn to end, however that happens" {
  var journey = with_alder()
  journey.set_price(each<Price>(120.00, 175.50), day(2))
  price = journey.latest_price()
  expect journey == Journey { ..with_alder(), new_price: price }
  expect journey.as_of(day(10) - 1us).terms.price == 150.00
  expect journey.as_of(day(each(10, 25, 30, 100_000))).terms.price == price

  journey.extend("alder", day(3))
  expect journey.as_of(day(12)).terms.price == 150.00
  journey.pass("alder", "", day(12))
  expect journey.terms.price == price and journey.new_price is none
}

test "a price that's set at a deadline is too late for the turn that begins then" {
  var journey = with_alder()
  journey.set_price(120.00, day(10) - 1us)
  journey.set_price(90.00, day(10))
  expect journey.as_of(day(19)).terms.price == 120.00
  expect journey.as_of(day(20)).terms.price == 90.00
}

test "a sale is at the buyer's own price, which is then final" {
  var journey = with_alder()
  journey.set_price(120.00, day(2))
  journey.buy("alder", "al", day(3))
  expect journey.terms.price == 150.00 and journey.latest_price() == 150.00
  expect journey.set_price(90.00, day(4)) fails e and e.message == "This verse has been sold."
}

// ## Against a model
// The model knows no dates. It counts the hours that are left, one at a time.

type House = alder | birch | cedar

type Step =
  | wait(hours: u8)
  | buy(House)
  | pass(House)
  | extend(House)
  | line_up(House)
  | send_out
  | set_price(Price)

data Model {
  line: List<House> = [],  // The first of these has the verse while any hours are left.
  hours_left: Int = 0,
  is_extended: Bool = false,
  buyer: House? = none,
  asked: Price = 1.00,    // what the writer wants
  offered: Price = 1.00,  // what they wanted when the latest turn began
}

fn Model.holder(self) -> House? {
  if @hours_left > 0 { @line[0] } else { none }
}

fn Model.begin_turn(edit self) {
  @hours_left = if @line.is_empty() { 0 } else { 96 }
  @is_extended = false
  @offered = @asked
}

fn Model.end_turn(edit self) {
  _ = @line.remove(0)
  @begin_turn()
}

// Returns whether the step is allowed.
fn Model.apply(edit self, step: Step) -> Bool {
  match step {
    :wait(hours) => for _ in 0..hours {
      if @hours_left == 1 { @end_turn() } else if @hours_left > 1 { @hours_left -= 1 }
    }
    :buy(house) if @holder() == house => self = Model {
      buyer: house,
      asked: @offered,
      offered: @offered,
    }
    :pass(house) if @holder() == house => @end_turn()
    :extend(house) if @holder() == house and not @is_extended => {
      @hours_left += 48
      @is_extended = true
    }
    :line_up(house) if @buyer is none and not @line.has(house) => @line.push(house)
    :send_out if @holder() is none and not @line.is_empty() => @begin_turn()
    :set_price(price) if @holder() is not none => @asked = price
    else => return false
  }

  true
}

fn apply(edit journey: Journey, step: Step, now: Moment) {
  match step {
    :wait(_) => {}
    :buy(house) => journey.buy(house.name, "", now)
    :pass(house) => journey.pass(house.name, "", now)
    :extend(house) => journey.extend(house.name, now)
    :line_up(house) => journey.line_up(house.name, now)
    :send_out => journey.send_out(now)
    :set_price(price) => journey.set_price(price, now)
  }
}

test "a journey agrees with a model that counts down the hours" (steps: List<Step>) {
  var journey = Journey { terms: Terms { price: 1.00, days: 4, extra_days: 2 } }
  var model = Model {}, now = day(0)
  start: List<Step> = [:line_up(:alder), :line_up(:birch), :send_out]
  for step in start + steps {
    if step is :wait(hours) { now += 1h * hours }
    expect model.apply(step) != (apply(edit journey, step, now) fails _)

    running = journey.turn_at(now)
    expect running?.publisher_id == model.holder()?.name
    expect (running?.ends else now) == now + 1h * model.hours_left
    expect (journey.stage is :sold(_)) == (model.buyer is not none)
    expect journey.as_of(now).terms.price == model.offered
    expect journey.as_of(now).latest_price() == model.asked
  }
}
