# Reviews

## 2027-01-08, at 4b89499

One bug, in coming back after a game has ended. Everything below was seen on the built server.

### Bug: a player whose line drops unnoticed isn't told who won

**Input.** ann and bo start a game in attic, and only ever `crank 1`. After the 19th crank, ann's line goes dead without closing, as when her Wi-Fi drops. (To reproduce that, leave her socket open, and neither read nor write it.) bo makes the 20th crank, and stays. On a new connection, ann types her `rejoin` line, either during the show or a minute after it.

**Right answer.** She's told that the game is over, and who won. README.md says of a player who is cut off: "If the game has ended, that line tells you who won, for as long as the room has its show." NOTES.md gives her the seat back as well.

**What it did.** She gets her seat, and only this:

    ann is back.
    In attic: ann, bo.

`look` gives only the second line. Nothing mentions the end, the scores or the show. `show` would play it, but bo's `start` is accepted as soon as she's back, and after that she can never learn the result. If her old socket is closed first, the same line does get `That game is over.`, the scores and the winners.

### For the owner to decide

README.md or NOTES.md allows each of these, or leaves it open, but each can hurt a player.

1. **A preview's scores can be wrong for my rivals, and the preview doesn't say so.** In 69 of 1,873 previews that were followed by that very crank, a rival scored and the `Scores:` line differed. The ticket asks for the table's scores, but those would give away wishes. This is the open question in NOTES.md.
2. **A line meant for the game can cost me the show.** ann sends `preview 1` just as bo makes the last crank, and gets `The show stops.` bo's `start` is then accepted, and she can't replay it. Previews make it natural to be typing on a rival's turn.
3. **A moment's drop can cost me the whole game.** Once ann's socket closed, bo skipped all ten of her turns and ended the game in under a second.
4. **A slow reader can hold up the next game.** ann filled her connection with replies before the last crank, and then read 4 KB every ten seconds. `start` was refused for 295 seconds, for a show of 25, and there's no `skip` for that. When she read nothing, she was dropped after a minute.
5. **One visitor can slow every game,** since the pace is for each connection. With 1,000 connections repeating `hint`, a bot in another room played within 2.4 seconds. With 2,000 it took up to 5, and with 8,000 from 5 to 15, while a crank took up to 15 to be answered. With 8,000 repeating `look` or `preview`, the bot took 3 to 5.
6. **One visitor can push out every kept game.** `join`, `bot`, `start` and `quit`, 1,000 times, took 0.2 seconds, and a cut-off player's key was then wrong. The owner has already accepted this.
7. **A stranger can take over a waiting room.** eve joined, dismissed ann's bot and started the game, and ann's friend was refused a seat. The owner has already chosen public rooms.
8. **`leave` ends a game against bots for good, with no warning,** though `help` says that `rejoin` takes your seat back "after leaving". A restart ends every game too.

### Tried, with nothing wrong

- 60 whole games at once, of two to five people and bots, with random legal and illegal moves and 236 rejoins, against a separate model. It checked every window, score and scene of each show, 7,713 previews, the legality and timing of 644 bots' turns, and 278 hints against a full search.
- Odd lines: capitals, tabs, CR LF, bytes that aren't UTF-8, an HTTP request, lines of 256 and 257 bytes, huge and signed numbers, and 120 previews followed by a half-close.
- `skip` at 240, 299 and 300 seconds after the turn began, with a preview between, and two skips at once.

## 2027-01-08, second review, at ad1ac4f

One more bug, which takes a hostile rival and a slow line. The code is as the first review found it, so its bug stands. Everything below was seen on the built server.

### Bug: a rival's flood can get a player on a slow line cut off

**Input.** ann is on a slow line, but never stops reading: her socket has `SO_RCVBUF` of 4096, and she reads 200 bytes every tenth of a second. She joins a room, and a rival takes its other four seats, with names of 12 characters, and starts the game. It's ann's turn. Each of his four connections sends `leave` and its `rejoin` line, ten times a second, which is within both paces.

**Right answer.** ann keeps her place, and nobody can skip her for five minutes. README.md gives "the rule that a rival's flood can't get you cut off". NOTES.md does close a connection that falls 64 KB behind, but here the flood alone puts her behind. With no flood, the same reader was still playing after 500 seconds.

**What it did.** It sent her 3.7 KB a second of `is away` and `is back`. After 254 seconds, the room was told `ann is away.`, and the rival's `skip` was accepted. She went on reading old notices until 388 seconds, and then got `! You fell too far behind.`

Between games, any stranger can do it, and ann loses her seat and her key:

- Four connections repeating `join` and `leave` cut off a reader of 4 KB a second in under four minutes.
- One connection repeating `bot` and `dismiss` cut off a reader of 2 KB a second in nine.

With loopback's default buffers, slow readers only fell further behind, and were still connected after 18 minutes. A fast reader was never cut off.

### For the owner to decide

These are besides the first review's eight.

1. **Waiting quietly can cost me my turn.** The 30 minutes of silence include other people's turns, and there's no warning. In a game of five, ann's rivals took seven and a half minutes each. She was cut off eight seconds into her own turn, and bo skipped it at once. The same happened ten seconds into a game, after she had waited 29:50 for bo to arrive.
2. **Following the server's advice can destroy a game against bots.** ann isn't sure that she's still seated, and pastes her `rejoin` line. She gets `! First leave the room that you're in.` She types `leave` and pastes it again, and gets `! No seat is being kept for that key.` and is hung up on.
3. **The result and the show go with the last person in the room.** ann is cut off before bo's last crank, and bo then quits. A moment later, her key is wrong, and she never learns who won. Alone with bots, any dropped line during the show loses it for good. An unfinished game would have been kept for 30 minutes.
4. **A stranger can drown out the show.** eve joined as it began, and repeated `bot` and `dismiss`. ann got every scene, but with about 30 lines of notices after each, enough to scroll it off a 24-line terminal. Nobody can remove or mute a person.
5. **A lost key locks the room.** It's shown only once, on joining. ann closed her terminal mid-game, and her `join attic ann` got `! That room has no free seat.` bo couldn't end the game to start again. After his `leave`, he couldn't join attic either, since the game was being kept for her.
6. **Two skips meant for one player can skip two.** With ann and bo both away, cy and di each typed `skip` on ann's turn, and bo lost his turn too.

### Tried, with nothing wrong

- The 30-minute limits in real time: a kept game was intact at 29:55 and gone at 30:05, silent players went at 30:00 and could rejoin, and a show that ran past that mark played to its end.
- 278,000 random commands and dropped lines, from six connections in two rooms, against a separate model of seats, keys, turns, `rooms` and who hears anything. They included 1,418 finished games and 36,738 rejoins, with no bots.
- 3,009 games in a row on the same two connections. The server's memory stayed at 3.3 MB.
- 14,900 rooms at once, each with four hard bots that were due together. Another room's `look` took at most 1.8 seconds, and 0.06 with 1,000 such rooms.
- A full server, a shutdown during a game and a show, an old key after a restart, and freezing the process for eight seconds on a bot's turn.
- Keys that were cut short, lengthened or in capitals, names such as `join` and `1`, first lines that resemble HTTP or IRC, a byte-order mark, a NUL and telnet's opening bytes.
