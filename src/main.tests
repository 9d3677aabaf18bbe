// A scene is a test that runs the real main on a simulated network, disk and clock. Its date is
// 2027-03-01. Those here are about connections, and src/scenes has a file for each other subject.
import server/scenarios { checkpoint, send_sigterm, write_bytes }
import ./scenes/clerks { send, status }
import ./scenes/homes { open_home }

with scenarios

pub fn with_server(scenario: fn()) { scenarios.run(main, settings: ["--port", "8090"], scenario) }

test "QUIT, an unknown command and a long line each close the connection" {
  with_server(() => {
    long_line = "A".repeat(2_000)
    for (line, last) in [
      ("QUIT", "OK goodbye"),
      ("EHLO", "ERR unknown"),
      (long_line[..], "ERR too_long"),
    ] {
      reply = write_bytes(last, "{line}\nHELP\n", 5s)
      expect status(reply.bytes().utf8_lossy()) == last
      expect reply.is_closed()
    }

    expect send("HELP").ends_with("- HELP\n- QUIT\nOK")
  })
}

test "a shutdown doesn't wait for an idle clerk" {
  with_server(() => {
    open_home("ANN")
    since = checkpoint()
    send_sigterm()
    expect since.exit_codes() == [0]
    expect checkpoint().at - since.at < 1000
  })
}
