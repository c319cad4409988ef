// These tests run the real main on a simulated machine.
import server/scenarios { CommandResult, run_command, write_file }

const hello = """
  router r
  publisher p
  link p r 5ms
  advertise p /
  item p /hello Hi
  reader ann at r
  ask ann /hello
  """

const hello_report = """
  /hello: 1 request, 1 answered; p heard 1
    Return paths
      p sent "Hi" at 6ms → r → ann at 12ms

  """

fn with_tool(scene: fn()) {
  scenarios.run(main, autostart: false, files: [("hello", hello)], scene)
}

test "a scenario comes from a file, or standard input" with scenarios {
  with_tool(() => {
    expect run_command("hello") == CommandResult { stdout: hello_report }
    expect run_command("", input: hello) == CommandResult { stdout: hello_report }
  })
}

test "a mistake in the scenario exits with 1, and a missing file with 2" with scenarios {
  with_tool(() => {
    expect run_command("", input: "router r\nlink r s 1ms")
      == CommandResult { exit_code: 1, stderr: "byname: line 2: s hasn't been declared\n" }
    expect run_command("", input: [255])
      == CommandResult { exit_code: 1, stderr: "byname: the scenario isn't UTF-8\n" }
    expect run_command("x")
      == CommandResult { exit_code: 2, stderr: "byname: \"x\": no such file or folder\n" }
  })
}

test "--trace lists each event before the report" with scenarios {
  with_tool(() => {
    expect run_command("--trace hello").stdout == """
            0s  /hello  ann sends request #0fc710c5 to r, which expires at 4s
           1ms  /hello  r gets request #0fc710c5 from ann
           1ms  /hello  r sends request #0fc710c5 to p, which expires at 4s
           6ms  /hello  p gets request #0fc710c5 from r
           6ms  /hello  p sends answer #0fc710c5 to r
          11ms  /hello  r gets answer #0fc710c5 from p
          11ms  /hello  r sends answer #0fc710c5 to ann
          12ms  /hello  ann gets answer #0fc710c5 from r

      {hello_report}
      """
  })
}

test "--trace shows each copy that's kept, used and evicted" with scenarios {
  more = "fresh p / 1s\ncache 1 r\nitem p /bye\nask ann /hello at 20ms\nask ann /bye at 30ms"
  with_tool(() => {
    trace = run_command("--trace", input: "{hello}\n{more}").stdout
    expect trace.lines().filter(line => line.contains("  r ") and line.contains(" copy")) == [
      "     1ms  /hello  r has no fresh copy for #0fc710c5",
      "    11ms  /hello  r keeps a copy, which goes stale at 1.006s",
      "    21ms  /hello  r uses its copy for #47364cea",
      "    31ms  /bye  r has no fresh copy for #082a4514",
      "    41ms  /bye  r evicts its copy of /hello",
      "    41ms  /bye  r keeps a copy, which goes stale at 1.036s",
    ]
  })
}

test "without a cache, a fresh line changes nothing" with scenarios {
  with_tool(() => {
    again = "{hello}\nask ann /hello at 20ms"
    expect run_command("--trace", input: "{again}\nfresh p / 1s")
      == run_command("--trace", input: again)
  })
}

test "--trace shows each retry, with the tag of its request's first try" with scenarios {
  with_tool(() => {
    trace = run_command("--trace", input: "{hello} retry 600ms\ncut r p until 1s").stdout
    expect trace.lines().filter(line => line.contains(" retry ")) == [
      "   600ms  /hello  ann sends retry #47364cea of #0fc710c5 to r, which expires at 4s",
      "   601ms  /hello  r gets retry #47364cea of #0fc710c5 from ann",
      "   601ms  /hello  r sends retry #47364cea of #0fc710c5 to p, which expires at 4s",
      "   606ms  /hello  p misses retry #47364cea of #0fc710c5 from r: the link was cut",
      "    1.2s  /hello  ann sends retry #082a4514 of #0fc710c5 to r, which expires at 4s",
      "  1.201s  /hello  r gets retry #082a4514 of #0fc710c5 from ann",
      "  1.201s  /hello  r sends retry #082a4514 of #0fc710c5 to p, which expires at 4s",
      "  1.206s  /hello  p gets retry #082a4514 of #0fc710c5 from r",
    ]
  })
}

test "--trace shows a combined request taking over from a lost one" with scenarios {
  with_tool(() => {
    write_file(
      "town.txt",
      """
        router a
        publisher paper
        link a paper 5ms
        advertise paper /news
        item paper /news/today Rain
        reader ann at a
        reader bo at a
        cut a paper until 100ms
        ask ann /news/today
        ask bo /news/today at 10ms
        """,
    )

    expect run_command("--trace town.txt").stdout == """
            0s  /news/today  ann sends request #0fc710c5 to a, which expires at 4s
           1ms  /news/today  a gets request #0fc710c5 from ann
           1ms  /news/today  a sends request #0fc710c5 to paper, which expires at 4s
           6ms  /news/today  paper misses request #0fc710c5 from a: the link was cut
          10ms  /news/today  bo sends request #47364cea to a, which expires at 4.01s
          11ms  /news/today  a gets request #47364cea from bo
          11ms  /news/today  a combines #47364cea with #0fc710c5
         501ms  /news/today  a times out on paper for #0fc710c5
         501ms  /news/today  a sends request #47364cea to paper, which expires at 4.01s
         506ms  /news/today  paper gets request #47364cea from a
         506ms  /news/today  paper sends answer #47364cea to a
         511ms  /news/today  a gets answer #47364cea from paper
         511ms  /news/today  a sends answer #0fc710c5 to ann
         511ms  /news/today  a sends answer #47364cea to bo
         512ms  /news/today  ann gets answer #0fc710c5 from a
         512ms  /news/today  bo gets answer #47364cea from a

      /news/today: 2 requests, 2 answered; paper heard 1
        Return paths
          paper sent "Rain" at 506ms → a → ann, bo at 512ms
        Combined
          at a, 1 joined ann's request of 0s: bo

      """
  })
}

const readme: [u8] = embed "../README.md"
const examples = embed "../examples/"

// Text as README.md shows it, in a block of its own.
fn as_block(text: Str) -> Text {
  lines = text.trim_end().lines().map(line => if line.is_empty() { "" } else { "    {line}" })
  "\n\n{lines.join("\n")}\n\n"
}

test "README.md's examples run as shown" with scenarios {
  (name, is_listed) = each(("first.txt", true), ("retry.txt", true), ("cache.txt", false))
  input = try examples.first_where(example => example.0 == name)?.1.utf8()
  with_tool(() => {
    output = run_command("", input).stdout
    expect readme.contains(as_block("$ tmp/main examples/{name}\n{output}"))
    expect readme.contains(as_block(input)) == is_listed
  })
}

const loop_example: [u8] = embed "../examples/loop.txt"
const crowd_example: [u8] = embed "../examples/crowd.txt"

test "the examples' traces show a loop, a loss and a timeout" with scenarios {
  with_tool(() => {
    ring = run_command("--trace", input: loop_example).stdout
    expect ring.contains("26ms  /maps/paris  c combines #47364cea with #0fc710c5\n")
    expect ring.contains(
      "a sends refusal #0fc710c5 to c: a had seen its tag before, and took it for a loop\n"
    )
    crowd = run_command("--trace", input: crowd_example).stdout
    expect crowd.contains("core misses request #0fc710c5 from east: the link was cut\n")
    expect crowd.contains("501ms  /news/today  east times out on core for #0fc710c5\n")
  })
}

test "a retry time of 0s is a mistake in the scenario" with scenarios {
  input = """
    router a b
    publisher paper
    link a b 5ms
    link b paper 5ms
    advertise paper /news
    item paper /news/today Rain
    reader ann at a
    ask ann /news/today retry 0s
    """

  with_tool(() => {
    stderr = "byname: line 8: expected a time above zero, but found 0s\n"
    expect run_command("", input) == CommandResult { exit_code: 1, stderr }
  })
}
