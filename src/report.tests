import ./parser
import ./simulation

const town = """
  router core east west hill
  link core east 10ms
  link core west 20ms
  link west hill 1ms
  publisher paper takes 30ms
  link paper core 5ms
  advertise paper /news
  item paper /news/today Rain
  reader ann at east delay 2ms
  reader fans at east count 200
  reader bo at hill
  """

// The report on the town, with these lines added.
fn report(lines: Str) -> Text {
  plan = parser.parse("{town}\n{lines}")
  write(plan, simulation.run(plan))
}

expect report("") == "Nobody asked for anything.\n"

test "an answer's paths branch where the requests met" {
  expect report("ask bo /news/today\nask ann /news/today\nask fans /news/today").starts_with("""
    /news/today: 202 requests, 202 answered; paper heard 1
      Return paths
        paper sent "Rain" at 46ms → core
        ├→ east
        │  ├→ fans[1-200] at 62ms
        │  └→ ann at 63ms
        └→ west → hill → bo at 73ms
    """)
}

test "each name has its own report, and each answer its own path" {
  expect report("item paper /news\nask ann /news/today\nask ann /news at 1s\nask ann /news") == """
    /news/today: 1 request, 1 answered; paper heard 1
      Return paths
        paper sent "Rain" at 47ms → core → east → ann at 64ms

    /news: 2 requests, 2 answered; paper heard 2
      Return paths
        paper sent it at 47ms → core → east → ann at 64ms
        paper sent it at 1.047s → core → east → ann at 1.064s

    """
}

test "readers are named in ranges" {
  nodes = [12, 7, 6, 5, 8, 8, 206].map(index => Node(index))
  expect parser.parse(town).labels(nodes) == "ann, fans[1-3,7], bo"
}
