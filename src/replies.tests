// Pump 2's panel has been sent these commands, with the counts 10, 20 and so on.
fn exchange_after(commands: Str) -> Exchange {
  var exchange = Exchange.new()
  for i, word in commands.words().list() {
    exchange.note_command(word == "START", "live", 10 * (i + 1))
  }

  exchange
}

fn Exchange.hear(edit self, datagram: Str) -> Reply? {
  @accept(1, try parse(datagram), MonotonicTime.distant_past())
}

test "every reply reads back" (state: State, number: u8, count: u32) {
  text = "{state.name.upper_ascii()} {number} 5f0c81e7 {count}{each("", "\n", "\r\n")}"
  expect parse(text) == Message { state, number, session: "5f0c81e7", count }
}

test "anything else isn't a reply" {
  text = each(
    "",
    "RUNNING 2 live",
    "RUNNING 2 live 10 10",
    "running 2 live 10",
    "START 2 live 10",
    "RUNNING two live 10",
    "RUNNING 2 live -10",
    "RUNNING 2 live 9223372036854775808",
  )
  expect parse(text) is none
  expect parse([0xff, 0xfe]) is none
}

test "a reply for another pump or session, or with a count that's out of range, changes nothing" {
  var exchange = exchange_after("STOP STOP STOP")
  expect exchange.hear("STOPPED 2 live 20") is not none
  before = copy exchange
  rest = each("1 live 30", "2 before 30", "2 live 20", "2 live 10", "2 live 31")
  expect exchange.hear("TRIPPED {rest}") is none and exchange == before
  expect exchange.hear("TRIPPED 2 live 30")?.state == :tripped
}

test "nothing is accepted from a panel that has been sent nothing" {
  var exchange = exchange_after("")
  expect exchange.hear("TRIPPED 2 live {each(0, 1)}") is none
}

test "only a reply to a START of the run under way answers a start" {
  var exchange = exchange_after("START STOP START START")
  answers = [10, 20, 30, 40].map(count => exchange.hear("RUNNING 2 live {count}")?.answers_start)
  expect answers == [false, false, true, true]

  var stopped = exchange_after("START STOP")
  expect stopped.hear("RUNNING 2 live 10")?.answers_start == false
}
