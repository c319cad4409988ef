const network = """
  router a b c  # Three routers.
  link a b 10ms

  publisher paper takes 2ms
  link paper a 5ms
  advertise paper /news /sport
  item paper /news/today Rain,  then sun
  reader ann at b
  reader fans at a count 3 delay 4ms
  """

// The complaint about a line that's added to the network.
fn complaint(line: Str) -> Text {
  _ = parse("{network}\n{line}") catch mistake {
    return if mistake.line == 10 { mistake.message } else { "wrong line" }
  }

  "accepted"
}

test "a network is read" {
  read = parse("{network}\nseed 9\npatience 1s\nroute a /x b")
  expect (read.seed, read.patience) == (9, 1s)
  expect read.members.size == 8
    and read.label(Node(4)) == "ann"
    and read.label(Node(6)) == "fans[2]"
  expect read.links[(Node(0), Node(1))].delay == 10ms
  expect read.links[(Node(0), Node(7))].delay == 4ms
  expect read.set_routes
    == [SetRoute { router: Node(0), prefix: fields.name("/x"), neighbor: Node(1) }]
  expect read.member(Node(3)).role is :publisher(paper)
    and paper.takes == 2ms
    and paper.prefixes.size == 2
    and paper.items.values() == ["Rain, then sun"]
}

test "each reader in a group asks, in turn" {
  read = parse("{network}\nask ann /x\nask fans /x lifetime 1s every 2ms at 10ms")
  expect read.asks.map(ask => (Int(ask.reader), ask.at, ask.expires))
    == [(4, 0s, 4s), (5, 10ms, 1010ms), (6, 12ms, 1012ms), (7, 14ms, 1014ms)]
}

test "a retry time is read for each reader of a group" {
  read = parse("{network}\nask ann /x\nask fans /x retry 600ms at 1s")
  expect read.asks.map(ask => ask.retry) == [none, 600ms, 600ms, 600ms]
}

test "caches and fresh times are read" {
  read = parse("{network}\ncache 5 c a\nfresh paper / 1s\nfresh paper /news 0s")
  expect read.caches == Map.of_pairs([(Node(0), 5), (Node(2), 5)])
  expect read.member(Node(3)).role is :publisher(paper)
    and paper.fresh_times == Map.of_pairs([(fields.name("/"), 1s), (fields.name("/news"), 0s)])
}

test "a router has one cache, and a publisher's prefix one fresh time" {
  expect parse("router a b\ncache 5 a\ncache 2 b a") fails Mistake {
    line: 3,
    message: "a has a cache already",
  }

  expect parse(
    "publisher p\npublisher q\nfresh p /x 0s\nfresh q /x 1s\nfresh p /x 0s"
  ) fails Mistake { line: 5, message: "p has a fresh time for /x already" }
}

test complaint {
  "fly a"                    => "a line can't begin with fly"
  "link a c"                 => "expected link NODE NODE TIME"
  "router a"                 => "a is declared twice"
  "router fans[1]"           => "a node's name can't have / or ["
  "router \u{1b}"            => "the line has a control character"
  "link a d 1ms"             => "d hasn't been declared"
  "link a a 1ms"             => "a can't be linked to itself"
  "link b a 1ms"             => "b and a are linked already"
  "link ann a 1ms"           => "ann is a reader, not a router or a publisher"
  "link a c -1ms"            => "expected a time such as 10ms or 2s, but found -1ms"
  "patience 0s"              => "expected a time above zero, but found 0s"
  "reader bo at paper"       => "paper isn't a router"
  "reader bo at a count 0"   => "expected a whole number from 1 up, but found 0"
  "advertise a /x"           => "a isn't a publisher"
  "item paper /news/today"   => "paper has /news/today already"
  "route a /x c"             => "a and c aren't linked"
  "cache 5"                  => "expected cache NUMBER ROUTER..."
  "cache 0 a"                => "expected a whole number from 1 up, but found 0"
  "cache 5 a paper"          => "paper isn't a router"
  "cache 5 fans"             => "fans isn't a router"
  "cache 5 a b a"            => "a has a cache already"
  "fresh paper /news"        => "expected fresh PUBLISHER /PREFIX TIME"
  "fresh paper /news -1s"    => "expected a time such as 10ms or 2s, but found -1s"
  "fresh paper news 1s"      => "expected a name such as /news/today, but found news"
  "fresh a /news 1s"         => "a isn't a publisher"
  "cut a c"                  => "a and c aren't linked"
  "cut a b from 2s until 2s" => "a fault has to end after it begins"
  "lose a b 101%"            => "expected a whole percentage from 0% to 100%, but found 101%"
  "crash ann"                => "ann is a reader, not a router or a publisher"
  "ask a /x"                 => "a isn't a reader"
  "ask ann x"                => "expected a name such as /news/today, but found x"
  "ask ann /x at"            => "at needs a value"
  "ask ann /x at 1s at 2s"   => "at is given twice"
  "ask ann /x by 1s"         => "expected at or every or lifetime or retry, but found by"
  "ask ann /x retry 0s"      => "expected a time above zero, but found 0s"
  "ask ann /x retry 0.5us"   => "expected a time above zero, but found 0.5us"
  "ask ann /x retry -1s"     => "expected a time such as 10ms or 2s, but found -1s"
  "ask fans /x every 20000y" => "the request would expire beyond the clock's range"
}

test "two publishers can't be linked" {
  expect parse("publisher p\npublisher q\nlink p q 1ms") fails Mistake {
    line: 3,
    message: "one end of a link has to be a router",
  }
}
