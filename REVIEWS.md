# Reviews

## 2027-01-08, at 4b89499

One bug, in coming back after a game has ended. Everything below was seen on the built server.

### Bug: a player whose line drops unnoticed isn't told who won

**Input.** ann and bo start a game in attic, and only ever `crank 1`. After the 19th crank, ann's line goes dead without closing, as when her Wi-Fi drops. (To reproduce that, leave her socket open, and neither read nor write it.) bo makes the 20th crank, and stays. On a new connection, ann types her `rejoin` line, either during the show or a minute after it.

**Right answer.** She's told that the game is over, and who won. README.md says of a player who is cut off: "If the game has ended, that line tells you who won, for as long as the room has its show." NOTES.md gives her the seat back as well.

**What it did.** She gets her seat, and only this:

    ann is back.
    In attic: ann, bo.

`look` gives only the second line. Nothing mentions the end, the scores or the show. `show` would play it, but bo's `start` is accepted as soon as she's back, and after that she can never learn the result. If her old socket is closed first, the same line does get `That game is over.`, the scores and the winners.

### For the owner to decide

README.md or NOTES.md allows each of these, or leaves it open, but each can hurt a player.

1. **A preview's scores can be wrong for my rivals, and the preview doesn't say so.** In 69 of 1,873 previews that were followed by that very crank, a rival scored and the `Scores:` line differed. The ticket asks for the table's scores, but those would give away wishes. This is the open question in NOTES.md.
2. **A line meant for the game can cost me the show.** ann sends `preview 1` just as bo makes the last crank, and gets `The show stops.` bo's `start` is then accepted, and she can't replay it. Previews make it natural to be typing on a rival's turn.
3. **A moment's drop can cost me the whole game.** Once ann's socket closed, bo skipped all ten of her turns and ended the game in under a second.
4. **A slow reader can hold up the next game.** ann filled her connection with replies before the last crank, and then read 4 KB every ten seconds. `start` was refused for 295 seconds, for a show of 25, and there's no `skip` for that. When she read nothing, she was dropped after a minute.
5. **One visitor can slow every game,** since the pace is for each connection. With 1,000 connections repeating `hint`, a bot in another room played within 2.4 seconds. With 2,000 it took up to 5, and with 8,000 from 5 to 15, while a crank took up to 15 to be answered. With 8,000 repeating `look` or `preview`, the bot took 3 to 5.
6. **One visitor can push out every kept game.** `join`, `bot`, `start` and `quit`, 1,000 times, took 0.2 seconds, and a cut-off player's key was then wrong. The owner has already accepted this.
7. **A stranger can take over a waiting room.** eve joined, dismissed ann's bot and started the game, and ann's friend was refused a seat. The owner has already chosen public rooms.
8. **`leave` ends a game against bots for good, with no warning,** though `help` says that `rejoin` takes your seat back "after leaving". A restart ends every game too.

### Tried, with nothing wrong

- 60 whole games at once, of two to five people and bots, with random legal and illegal moves and 236 rejoins, against a separate model. It checked every window, score and scene of each show, 7,713 previews, the legality and timing of 644 bots' turns, and 278 hints against a full search.
- Odd lines: capitals, tabs, CR LF, bytes that aren't UTF-8, an HTTP request, lines of 256 and 257 bytes, huge and signed numbers, and 120 previews followed by a half-close.
- `skip` at 240, 299 and 300 seconds after the turn began, with a preview between, and two skips at once.
