// These tests run the real main on a simulated machine.
import server/scenarios { CommandResult, run_command }

const hello = """
  router r
  publisher p
  link p r 5ms
  advertise p /
  item p /hello Hi
  reader ann at r
  ask ann /hello
  """

const hello_report = """
  /hello: 1 request, 1 answered; p heard 1
    Return paths
      p sent "Hi" at 6ms → r → ann at 12ms

  """

fn with_tool(scene: fn()) {
  scenarios.run(main, autostart: false, files: [("hello", hello)], scene)
}

test "a scenario comes from a file, or standard input" with scenarios {
  with_tool(() => {
    expect run_command("hello") == CommandResult { stdout: hello_report }
    expect run_command("", input: hello) == CommandResult { stdout: hello_report }
  })
}

test "a mistake in the scenario exits with 1, and a missing file with 2" with scenarios {
  with_tool(() => {
    expect run_command("", input: "router r\nlink r s 1ms")
      == CommandResult { exit_code: 1, stderr: "byname: line 2: s hasn't been declared\n" }
    expect run_command("", input: [255])
      == CommandResult { exit_code: 1, stderr: "byname: the scenario isn't UTF-8\n" }
    expect run_command("x")
      == CommandResult { exit_code: 2, stderr: "byname: \"x\": no such file or folder\n" }
  })
}
