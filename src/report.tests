import ./parser
import ./simulation

const town = """
  router core east west hill
  link core east 10ms
  link core west 20ms
  link west hill 1ms
  publisher paper takes 30ms
  link paper core 5ms
  advertise paper /news
  item paper /news/today Rain
  reader ann at east delay 2ms
  reader fans at east count 200
  reader bo at hill
  """

// The report on the town, with these lines added.
fn report(lines: Str) -> Text {
  plan = parser.parse("{town}\n{lines}")
  write(plan, simulation.run(plan))
}

expect report("") == "Nobody asked for anything.\n"

test "an answer's paths branch where the requests met" {
  expect report("ask bo /news/today\nask ann /news/today\nask fans /news/today") == """
    /news/today: 202 requests, 202 answered; paper heard 1
      Return paths
        paper sent "Rain" at 46ms → core
        ├→ east
        │  ├→ fans[1-200] at 62ms
        │  └→ ann at 63ms
        └→ west → hill → bo at 73ms
      Combined
        at east, 200 joined fans[1]'s request of 0s: ann, fans[2-200]
        at core, 1 joined fans[1]'s request of 0s: bo

    """
}

test "each name has its own report, and each answer its own path" {
  expect report("item paper /news\nask ann /news/today\nask ann /news at 1s\nask ann /news") == """
    /news/today: 1 request, 1 answered; paper heard 1
      Return paths
        paper sent "Rain" at 47ms → core → east → ann at 64ms

    /news: 2 requests, 2 answered; paper heard 2
      Return paths
        paper sent it at 47ms → core → east → ann at 64ms
        paper sent it at 1.047s → core → east → ann at 1.064s

    """
}

test "readers are named in ranges" {
  nodes = [12, 7, 6, 5, 8, 8, 206].map(index => Node(index))
  expect parser.parse(town).labels(nodes) == "ann, fans[1-3,7], bo"
}

test "a crowd's loss is traced to the request that it joined" {
  expect report("cut core paper from 30ms\nask fans /news/today every 1ms lifetime 300ms") == """
    /news/today: 200 requests, 0 answered; paper heard 1
      Combined
        at east, 199 joined fans[1]'s request of 0s: fans[2-200]
      Unanswered
        fans[1] expired at 300ms
          the answer from paper to core was lost: the link was cut
        fans[2-199] expired from 301ms to 498ms
          it waited at east behind fans[1]'s request of 0s
        fans[200] expired at 499ms
          it waited at east behind fans[1]'s request of 0s
          the request from core to paper was lost: the link was cut

    """
}

// The last section of the report, on one line.
fn fate(lines: Str) -> Text {
  (_, rest) = report(lines).cut_text("Unanswered")
  (rest else "answered").words().list().join(" ")
}

test "each way to be refused is explained" {
  expect fate("ask ann /sport") == "ann refused at 4ms east has no route onward"
  expect fate("ask ann /news/no") == "ann refused at 34ms paper has no such item"
  mirror = "publisher mirror\nlink mirror east 1ms\nadvertise mirror /"
  expect fate("{mirror}\nask ann /news/no") == "ann refused at 36ms paper, mirror have no such item"
  ring =
    "link hill east 1ms\nroute east / core\nroute core / west\nroute west / hill\nroute hill / east"
  expect fate("{ring}\nask ann /x") == "ann refused at 68ms it looped: east had seen its tag before"
  expect fate("{ring}\nask ann /news/no")
    .ends_with("paper has no such item, and another direction looped")
}

test "each way to expire is explained" {
  (fault, reason) = each(
    ("lose ann east 100%", "the request from the reader to east was lost: the link dropped it"),
    ("crash core", "the request from east to core was lost: the receiver was down"),
    ("crash paper from 20ms", "paper crashed, and forgot it"),
    ("slow core paper 100ms", "the request reached paper too late"),
    ("slow core paper 60ms", "paper had the answer ready too late"),
    ("slow core east 60ms from 20ms", "the answer reached east too late"),
  )
  expect fate("{fault}\nask ann /news/today lifetime 100ms") == "ann expired at 100ms {reason}"
}
