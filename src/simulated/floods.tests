// Rivals and strangers who send all that they can.
import net
import tasks
import server/scenarios { close, wait, write_bytes }
import ../fixtures { rejoin_line }
import ../outbox { max_outbox_size }
import ./clients {
  Noise, crank_turns, dial, receive, send, send_until, start_game, too_fast, too_soon, with_server,
}

with scenarios

test "a flood of lines reaches the room slowly, and none is lost" {
  with_server(() => {
    _ = send("ann", "join attic ann\n")
    _ = write_bytes("bo", "join attic bo\nleave\n".repeat(150), 0s)
    wait(5s)
    early = write_bytes("bo", "", 1ms).bytes().utf8_lossy()
    expect (early.count("bo joins") + early.count(too_fast) - 100).abs() <= 2
    wait(6s)

    // The seat takes 20 joins at once, and then one a second. Each of those can leave.
    all = early + receive("bo")
    joins = receive("ann").count("bo joins")
    expect (joins - 30).abs() <= 1 and all.count("You leave the room.") == joins
    expect all.count(too_fast) == 150 - joins and all.count("! First sit down") == 150 - joins
  })
}

test "a rival who keeps reconnecting can't get me cut off, and then play my turn" {
  with_server(() => {
    rejoin = start_game().rejoins["ann"]
    _ = send("ann", "crank 1\n")
    for i in 0..50 {
      _ = write_bytes("ann{i}", "{rejoin}leave\n".repeat(49) + rejoin, 0s)
    }

    wait(1s)
    is_cut_off = write_bytes("bo", "", 1s).is_closed()
    expect not is_cut_off
    expect send("phone", "{rejoin}skip\n").ends_with(too_soon("bo", "299 seconds"))
  })
}

test "a flood on one seat keeps nobody out of another, and its own only for a moment" {
  with_server(() => {
    rejoins = start_game(["ann", "bo", "cy"]).rejoins
    (ann, bo) = (rejoins["ann"], rejoins["bo"])
    close("bo")
    _ = write_bytes("ann", "leave\n{ann}".repeat(49), 0s)
    _ = write_bytes("phone", "{ann}leave\n".repeat(49), 0s)
    expect send("bo", bo).contains("bo is back.")
    expect receive("phone").contains(too_fast)
    wait(1s)
    expect send("laptop", ann).contains("ann is back.")
  })
}

test "a rival who floods his own seat and leaves it doesn't keep me from mine, or from the result" {
  with_server(() => {
    rejoins = start_game().rejoins
    (ann, bo) = (rejoins["ann"], rejoins["bo"])
    crank_turns(20)
    _ = receive("phone")
    for i in 0..20 { _ = write_bytes("ann{i}", ann, 0s) }
    _ = send("ann19", "leave\n")
    expect send("phone", bo).starts_with("bo is back.\nIn attic: bo.\nThat game is over.\n")
  })
}

// Each rival sends his two lines ten times a second, while ann reads 200 bytes as often.
fn flood_slow_reader(ann: net.Conn, rivals: [net.Conn], lines: [[Text; 2]], seconds: Int) {
  for _ in 0..seconds {
    for half in 0..20 {
      for index, rival in rivals { expect Net.write(rival, lines[index][half % 2]) is :sent }
      _ = tasks.sleep(50ms)
      if half % 2 == 0 {
        var sip = List<u8>()
        expect tasks.limit_waits(1us, () => Net.read(ann, edit sip, 200)) is :ok(_) | :timed_out
      }
    }

    for rival in rivals { _ = send_until(rival, "", Clock.monotonic() + 1us) }
  }
}

fn ask(socket: net.Conn, text: Str) -> Text { send_until(socket, text, Clock.monotonic() + 100ms) }

test "rivals who keep leaving and rejoining can't cost a slow reader her turn" {
  set_time_limit(120s)
  with_server(() => {
    ann = dial()
    _ = ask(ann, "join attic ann\n")
    var rivals = List.filled_by(4, _ => dial())
    keys =
      List.filled_by(4, index => rejoin_line(ask(rivals[index], "join attic longestname{index}\n")))
    _ = ask(ann, "start\n")
    rivals.truncate(each(4, 3))

    lines = keys.map(key => ["leave\n", key])
    flood_slow_reader(ann, rivals, lines, 280)
    if rivals.size == 3 {
      expect send("phone", keys[3]).contains("longestname3 is back.")
    }

    wait(1s)
    expect ask(rivals[0], "{keys[0]}skip\n").contains("they're still here. You can skip them in")
    flood_slow_reader(ann, rivals, lines, 320)
    expect ask(ann, "crank 1\n").contains("\nann cranks 1 notch.\n")
  })
}

test "strangers who keep coming and going can't cost a slow reader her seat" {
  set_time_limit(120s)
  with_server(() => {
    ann = dial()
    rejoin = rejoin_line(ask(ann, "join attic ann\n"))
    if each(true, false) {
      lines = List.filled_by(4, index => ["join attic longestname{index}\n", "leave\n"])
      flood_slow_reader(ann, lines.map(_ => dial()), lines, 600)
    } else {
      eve = dial()
      _ = ask(eve, "join attic longestname0\nbot longestname1 hard\nbot longestname2 hard\n")
      flood_slow_reader(ann, [eve], [["bot longestname3 hard\n", "dismiss longestname3\n"]], 600)
    }

    expect ask(ann, rejoin).contains("You're already in that seat.")
    rounds = send("cy", "join barn cy\n" + "bot rex easy\ndismiss rex\n".repeat(20))
    expect rounds.count("rex joins.") == 20 and rounds.count("rex leaves.") == 20
  })
}

test "no burst of lines can fill my outbox, however many connections send it" (
  is_playing: Bool,
  noises: [Noise; 4],
) {
  with_server(() => {
    rejoin = rejoin_line(send("ann", "join attic longestname1\n"))
    _ = send("bo", "join attic bo\n{if is_playing { "start\n" } else { "" }}")
    for i in 0..50 {
      lines = noises.map(noise => noise.line("longername{i}", rejoin)).join("")
      _ = write_bytes("p{i}", "{lines.repeat(24)}quit\n", 0s)
    }

    news = write_bytes("bo", "", 1s)
    expect news.bytes().size < max_outbox_size and not news.is_closed()
  })
}
