// Helpers for the tests that run the real main on a simulated network and clock.
import server/scenarios { wait, write_bytes }
import ./main

pub fn with_server(scenario: fn()) {
  scenarios.run(main.main, settings: ["--listen", "127.0.0.1:8090"], scenario)
}

// Sends text on the named connection, which stays open, and returns what arrives within a second.
pub fn send(connection: Str, text: Str) -> Text {
  write_bytes(connection, text, 1s).bytes().utf8_lossy()
}

pub fn receive(connection: Str) -> Text { send(connection, "") }

pub fn wait_until(time: MonotonicTime) { wait(time - Clock.monotonic()) }
