// The show that ends a game, and what does and doesn't stop it.
import server/scenarios { close, wait }
import ./clients {
  Noise, crank_turns, dial, read_until, receive, send, send_until, start_game, with_deal,
  with_server,
}

with scenarios

fn play_to_the_end() {
  _ = start_game()
  expect send("ann", "show\n") == "! The show comes at the end of a game.\n"
  crank_turns(20)
  expect receive("ann").ends_with("the show begins. Press Enter to stop it.\n")
}

test "the show plays by itself after the last turn, and one viewer can stop or replay it" {
  with_server(() => {
    play_to_the_end()
    wait(4s)
    expect receive("bo").count("Scene ") == 1
    expect send("bo", "\n") == "The show stops.\n"

    wait(1m)
    whole = receive("ann")
    expect whole.count("Scene ") == 21 and whole.contains("~ The End ~")
    expect receive("bo") == ""

    _ = send("bo", "show\n")
    wait(1m)
    expect receive("bo") == whole
  })
}

test "a show ends with the scores, and names all who share the win" {
  with_deal([1, 2, 3, 4], () => {
    names = ["ann", "bo", "cy"]
    _ = start_game(names)
    crank_turns(24, names)
    wait(1m)
    for name in names {
      seen = receive(name)
      expect seen.count("Scene ") == 25
      expect seen.ends_with("""

        ~ The End ~
        Scores: ann 0, bo 0, cy 0
        ann and bo and cy share the win!
        Type show to watch it again, or start for a new game.

        """)
    }
  })
}

// The pictures in some text, without their top edges.
fn windows_in(text: Str) -> List<Text> {
  text.split_text("=.\n").list()[1..].map(part => "{part.cut_text("='\n").0}")
}

test "the whole show has the windows that we saw as we played" {
  with_server(() => {
    var table = start_game().screens["ann"], position = 0
    var seen = Map.of_pairs([(position, windows_in(table)[0])])
    for turn in 0..20 {
      (mover, notches) = (["ann", "bo"][turn % 2], [3, 1, 2][turn % 3])
      tray = (table.cut_text("Tray: ").1 else panic("there's a tray")).lines()[0].split(',').list()
      _ = send(mover, "paint {tray[0]} far 1\npaint {tray[1]} near 1\n")
      table = send(mover, "crank {notches}\n")
      position += notches
      seen[position] = windows_in(table)[0]
    }

    wait(3m)
    for viewer in ["ann", "bo"] {
      scenes = windows_in(receive(viewer).cut_text("Scene 1 ").1 else panic("the show has begun"))
      expect scenes.size == position + 1
      for stop, window in seen { expect scenes[stop] == window }
    }
  })
}

test "the show goes on as people come and go, and a replay ends when a new game starts" {
  with_server(() => {
    play_to_the_end()
    close("bo")
    _ = send("cy", "join attic cy\n")
    wait(5s)
    seen = receive("ann")
    expect seen.contains("cy joins. In attic: ann, cy.") and seen.contains("Scene 1 of 21")

    expect send("cy", "start\n") == "! ann is still watching the show.\n"
    _ = send("ann", "show\n")
    _ = send("cy", "start\n")
    wait(1m)
    expect receive("ann").ends_with("then crank 1, 2 or 3.\n")
  })
}

test "a rival who starts a new game at once can't take the show from me" {
  with_server(() => {
    play_to_the_end()
    _ = send("bo", "start\n")
    wait(1m)
    expect receive("ann").count("Scene ") == 21
  })
}

test "a new game can start however the last viewer's show ends" {
  with_server(() => {
    rejoin = start_game().rejoins["ann"]
    crank_turns(20)
    _ = send("cy", "join attic cy\n")
    expect send("bo", "start\n").ends_with("! ann is still watching the show.\n")
    match each(0..5) {
      0 => wait(1m)
      1 => close("ann")
      2 => _ = send("ann", "\n")
      3 => _ = send("ann", "leave\njoin attic ann\n")
      else => _ = send("phone", rejoin)
    }

    expect send("bo", "start\n").contains("bo starts the game.")
  })
}

test "a stray line gets its usual answer, and doesn't cost me the show" {
  with_server(() => {
    play_to_the_end()
    expect send("ann", "preview 1\n") == "! No game is being played. Type start to begin one.\n"
    expect send("ann", "previwe\n") == "! That isn't a command. Type help for the list.\n"
    expect send("bo", "\n") == "The show stops.\n"
    expect send("bo", "start\n") == "! ann is still watching the show.\n"
    wait(1m)
    seen = receive("ann")
    expect seen.count("Scene ") == 21 and seen.contains("~ The End ~")
    expect send("bo", "start\n").starts_with("bo starts the game.\n")
  })
}

test "an empty line, start, show, leave or quit stops my show or replay, once it's finished" {
  with_server(() => {
    play_to_the_end()
    _ = send("bo", "\n")
    if each(true, false) { _ = send("ann", "show\n") }
    (line, answer) = each(
      ("", ""),
      (" \r", ""),
      ("start", "ann starts the game.\n"),
      ("show", "The lamp is lit"),
      ("leave", "You leave the room.\n"),
      ("QUIT", "Goodbye.\n"),
    )
    expect send("ann", line) == ""
    expect read_until("ann", "Scene 3 ").count("Scene ") == 3
    expect send("ann", "\n").starts_with("The show stops.\n{answer}")
    wait(1m)
    expect receive("ann").count("Scene ") == if line == "show" { 21 } else { 0 }
  })
}

test "an empty line that's waiting on my pace doesn't stop a show that begins meanwhile" {
  with_server(() => {
    rejoins = start_game().rejoins
    crank_turns(19)
    (ann, bo) = (dial(), dial())
    _ = send_until(bo, rejoins["bo"], Clock.monotonic() + 10ms)

    // Her 101st line has to wait 50 ms, and the last crank comes in that time.
    _ = send_until(ann, rejoins["ann"] + "\n".repeat(100), Clock.monotonic() + 20ms)
    _ = send_until(bo, "crank 1\n", Clock.monotonic() + 10ms)
    expect send_until(ann, "", Clock.monotonic() + 1m).count("Scene ") == 21
  })
}

test "half a line, and then 50 lines a second, leave my show whole and on time" {
  with_server(() => {
    rejoin = start_game().rejoins["ann"]
    crank_turns(19)
    ann = dial()
    _ = send_until(ann, "{rejoin}lo", Clock.monotonic() + 1s)
    cranked = Clock.monotonic()
    _ = send("bo", "crank 1\n")
    var seen = send_until(ann, "", cranked + 6500ms)
    expect seen.count("Scene ") == 3
    expect send_until(ann, "ok\n", cranked + 6600ms) == "In attic: ann, bo.\n"
    while Clock.monotonic() < cranked + 26s {
      seen.add(send_until(ann, "look\n", Clock.monotonic() + 20ms))
    }

    whole = receive("bo")
    expect whole.count("Scene ") == 21 and whole.contains("~ The End ~")
    expect seen.replace("In attic: ann, bo.\n", "").ends_with(whole)
  })
}

type Pause = Int where 0 <= it <= 6
data Heckle { is_stranger: Bool, noise: Noise, pause: Pause }

test "if I just watch, I get the whole show, whatever the others do" (heckles: [Heckle; 6]) {
  with_server(() => {
    rejoin = start_game().rejoins["ann"]
    crank_turns(20)
    for heckle in heckles {
      name = if heckle.is_stranger { "cy" } else { "ann" }
      _ = send(name, heckle.noise.line(name, rejoin))
      wait(1s * heckle.pause)
    }

    wait(1m)
    titles = List.filled_by(21, index => "Scene {index + 1} of 21").join("\n")
    seen = receive("bo")
    headings = seen.lines().filter(line => line.starts_with("Scene ") or line.starts_with("~ "))
    expect headings.join("\n") == "{titles}\n~ The End ~"
  })
}

// Every command that doesn't ask to stop the show, and lines that nearly do.
const remarks: List<Text> = [
  "help\n",
  "rules\n",
  "rooms\n",
  "join barn ann\n",
  "rejoin attic 0\n",
  "bot rex easy\n",
  "dismiss rex\n",
  "look\n",
  "hint\n",
  "preview 1\n",
  "skip\n",
  "paint tree near 2\n",
  "swap 1\n",
  "crank 1\n",
  "start now\n",
  "shows\n",
  "lo\nlo",
]

// One more than those, for the sender's own rejoin line.
type Remark = Int where 0 <= it <= remarks.size
type Repeats = Int where 0 <= it <= 50

test "whatever else I send, and however fast, each scene comes whole and just when it's due" (
  is_replay: Bool,
  chatter: [(Remark, Repeats); 22],
) {
  with_server(() => {
    rejoin = start_game().rejoins["bo"]
    crank_turns(19)
    bo = dial()
    began = Clock.monotonic()
    _ = send_until(bo, "{rejoin}crank 1\n{if is_replay { "show\n" } else { "" }}", began + 10ms)

    var scenes = List<Text>()
    for index, (remark, repeats) in chatter {
      // The simulated network takes up to 1 ms each way.
      due = began + 4s + 1s * index
      answers = send_until(bo, (remarks.get(remark) else rejoin).repeat(repeats), due - 1ms)
      expect not answers.contains("\nScene ") and not answers.contains("The show stops.")
      heard = send_until(bo, "", due + 3ms)
      expect heard.contains(
        if index < 21 { "\nScene {index + 1} of 21\n" } else { "\n~ The End ~\n" }
      )
      scenes.extend(windows_in(heard))
    }

    expect scenes
      == windows_in(receive("ann").cut_text("Scene 1 ").1 else panic("the show has begun"))
  })
}
