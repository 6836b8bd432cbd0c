# Notes

## Open questions about the spec
None.

## Rules that must always hold
1. My wish scores only when everything it names is visible in the window at once, and then it does score.
2. Near scenery always hides what lies directly behind it.
3. The scroll never winds backward, and every turn ends by winding it forward.
4. Nothing can be painted once it has entered the window, so the final show is the one we played.
5. Nobody else sees my wishes until they come true.
6. While I'm at the table, nobody else can play my turn in its first five minutes, and after that they can only skip it. A move that's refused costs me nothing.
7. A player who drops out or stops reading can't freeze the game for the rest of us. No player can hold up a game for more than five minutes a turn, if the others want to go on.
8. If I'm there when the game ends, I get the whole show, unless I ask to stop it.
9. Within the limits on empty games, my key gets my seat back with the table just as it stood, even if we were all cut off.
10. Nobody can work out my key.
11. No two players in a room share a name.
12. A bot doesn't cheat. It makes only moves that a person in its seat could. Its choice, like a hint, depends only on that seat's hand and actions, its level, the tray and the scroll, and never on a rival's wishes, any pile or the bag.
13. A bot or a hint never passes up points: no turn that its level allows scores more for that seat on that crank.
14. A bot never holds up a game that someone is in, and never plays on in one that's empty.
15. A preview changes nothing, and only I read it.
16. A preview's window, and the points that it gives me, are just what I'd get if that crank came next.
17. While the room has my game's show, coming back with my key tells me who won.
18. If I'm here when my turn begins, neither silence nor a rival's flood costs me its first five minutes, provided I read 2 KB a second. Nothing that others send cuts off such a reader, even between games.

## Other rules
- Turns go in the order that players joined, and anyone in the room can start the game.
- Every game opens on the same scene, and its scroll is as long as the players wind it.
- Near weather hides the far panel behind it, as any near tile does. The walker hides nothing.
- The bag has 14 each of hills, trees and houses, and 8 each of sun and rain. The tray gets a third copy of a tile only if the bag has nothing else.
- Each player has a whole deck of wishes, so two can hold the same one. A used wish goes to the bottom of its deck.
- One visible thing can count toward several wishes, but only once in each.
- A wish that's drawn after a crank can't score until the next crank.
- Players who tie share the win.
- A room's or a player's name is 1 to 12 ASCII letters or digits. All input is read as lower case.
- `rooms` lists by name the 20 that have had a free seat the longest, and counts the rest. Anyone can join a room that has a free seat.
- A key gets its seat until that's given up, which happens when its player is away and no game is being played. Taking a seat closes its earlier connection.
- Until a new game starts or the room is gone, the key of one of the last game's players gets its scores and winners, whether or not it still gets a seat. No show begins by itself, and `start` doesn't wait for them. Any other key that has no seat is wrong, and closes the connection.
- The `rejoin` line for the seat that I'm in gets `You're already in that seat.` and then what `look` gives. It changes nothing, and only I read it. Any other `rejoin` while I'm seated is refused, and the connection stays open.
- A room is gone once no person is in it, unless its unfinished game is being kept. Then `join` is refused as in any game, and `rooms` omits it. `quit` counts as being cut off, and not as `leave`.
- A rival's `skip` before 300 seconds is refused with the seconds left, rounded up. Nobody can skip their own turn.
- A bot or a hint knows the whole scroll, including the panels that the plan marks `?`. It takes no account of what a crank scores for its rivals.
- `hint` gets `Hints are only for games against bots.` whenever another person has a seat, even between games.
- A preview counts only its reader's wishes, and shows each rival's score as it stands, a bot's too.
- A preview ends as `look` does, so if the player on turn is away, it has the reminder that they can be skipped.
- Anyone in a room can dismiss any of its bots, even during the show. During a game, `dismiss` is refused whoever it names.
- `bot` and `dismiss` refuse a name that isn't 1 to 12 letters or digits as `join` does. `dismiss` without just one name gets `Give a bot's name, as in: dismiss rex`.
- Only an empty or blank line, or the command `start`, `show`, `leave` or `quit`, stops my show or replay, even if that command is then refused. Any other line is answered between scenes, and neither hurries nor delays them. Half a line does nothing until it's finished.
- `start` is refused until each player has finished or stopped the show that ended their game. A new game does stop a replay.
- A connection is closed after 30 minutes of silence, a line of over 256 bytes, a minute of refusing output, or falling 64 KB behind.
- My 30 minutes of silence start again with any input of mine, even half a line, and whenever a turn begins in my game, whoever's it is. Nothing else restarts them, not even the last crank. If they run out during my show, it plays to its end first.
- After a burst of 100 lines, a connection's lines are run at 20 a second.
- My seat keeps its own allowance for changing hands when others are given up. A newcomer or a bot gets what's left of the first allowance that no seat has.
