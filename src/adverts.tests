import ./fields
import ./parser

// Where a router would look for a name, in order.
fn directions(text: Str, router: Str, name: Str) -> Text {
  plan = parser.parse(text)
  index = plan.members.find_where(member => member.name == router) else panic("no such router")
  found = routes_for(plan)[index].directions(fields.name(name))
  found.map(direction => plan.label(direction.neighbor)).join(" ")
}

const diamond = """
  router top left right bottom leaf
  link top left 10ms
  link top right 5ms
  link left bottom 1ms
  link right bottom 1ms
  link bottom leaf 1ms
  publisher paper
  link paper top 1ms
  advertise paper /news
  """

test "the quickest direction is first, and the long way round is known too" {
  expect directions(diamond, "bottom", "/news/x") == "right left"
  expect directions(diamond, "right", "/news/x") == "top bottom"
  expect directions(diamond, "left", "/news/x") == "bottom top"
}

test "a dead end advertises nothing back" {
  expect directions(diamond, "leaf", "/news/x") == "bottom"
  expect directions(diamond, "bottom", "/sport") == ""
}

test "a longer prefix comes before a nearer publisher" {
  text = "{diamond}\npublisher any\nlink any bottom 1ms\nadvertise any /"
  expect directions(text, "bottom", "/news/x").starts_with("right left any")
}

test "a route that's set by hand comes first for its prefix" {
  expect directions("{diamond}\nroute bottom /news leaf", "bottom", "/news") == "leaf right left"
}

test "a publisher doesn't pass on another's prefixes" {
  text = "{diamond}\nrouter island\npublisher other\nlink other top 1ms\nlink other island 1ms"
  expect directions(text, "island", "/news") == ""
}

test "a route says which publisher it leads to" {
  plan = parser.parse("{diamond}\npublisher mirror\nlink mirror bottom 2ms\nadvertise mirror /news")
  from_leaf = routes_for(plan)[4].directions(fields.name("/news"))
  expect from_leaf.filter_map(direction => plan.label(try direction.publisher))
    == ["mirror", "paper"]
}
