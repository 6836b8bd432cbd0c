# Notes

## Open questions about the spec
None.

## Rules that must always hold
1. My wish scores only when everything it names is visible in the window at once, and then it does score.
2. Near scenery always hides what lies directly behind it.
3. The scroll never winds backward, and every turn ends by winding it forward.
4. Nothing can be painted once it has entered the window, so the final show is the one we played.
5. Nobody else sees my wishes until they come true.
6. While I'm at the table, my turn is mine for five minutes, and after that the others can only skip it. A refused move costs me nothing, and if I'm here when my turn begins, silence doesn't cost me those minutes. Nothing that others send costs me them either, or ever cuts me off, provided I read 2 KB a second. But nobody who stalls, drops out or stops reading can hold up a turn for longer, if the others want to go on.
7. If I'm there when the game ends, I get the whole show, unless I ask to stop it.
8. Nobody can work out my key. Within the limits on empty games, it gets my seat back with the table just as it stood, even if we were all cut off. While the room has my game's show, it tells me who won.
9. No two players in a room share a name.
10. A bot doesn't cheat. It makes only moves that a person in its seat could. Its choice, like a hint, depends only on that seat's hand and actions, its level, the tray and the scroll, and never on a rival's wishes, any pile or the bag.
11. A bot or a hint never passes up points: no turn that its level allows scores more for that seat on that crank.
12. A bot never holds up a game that someone is in, and never plays on in one that's empty.
13. A preview changes nothing, and only I read it. Its window, and the points that it gives me, are just what I'd get if that crank came next.

## Other rules

### The game
- Turns go in the order that players joined. Players who tie share the win.
- Every game opens on the same scene, and its scroll is as long as the players wind it.
- Near weather hides the far panel behind it, as any near tile does. The walker hides nothing.
- The bag has 14 each of hills, trees and houses, and 8 each of sun and rain. The tray gets a third copy of a tile only if the bag has nothing else.
- Each player has a whole deck of wishes, so two can hold the same one. A used wish goes to the bottom of its deck, and one that's drawn after a crank can't score until the next crank.
- One visible thing can count toward several wishes, but only once in each.
- A rival's early `skip` is refused with the seconds left, rounded up. Nobody can skip their own turn, or a bot's.
- `look` and `preview` end alike, so if the player on turn is away, both have the reminder that they can be skipped.

### Rooms
- All input is read as lower case.
- `rooms` lists by name the 20 that have had a free seat the longest, and counts the rest.
- A room is gone once no person is in it, unless its unfinished game is being kept. Then `join` is refused as in any game, and `rooms` omits it. `quit` counts as being cut off, and not as `leave`.
- My seat keeps its own allowance for changing hands when others are given up. A newcomer or a bot gets what's left of the first allowance that no seat has.
- Any input of mine ends my silence, even half a line. Nothing that others do ends it but the start of a turn, so the last crank doesn't. If my 30 minutes run out during my show, it plays to its end first.

### What a key gets
- If I'm seated, my own `rejoin` line gets `You're already in that seat.` and what `look` gives. It changes nothing, and only I read it. Any other key is refused, and the connection stays open.
- Otherwise a key gets its seat until that's given up, which happens when its player is away and no game is being played. Taking a seat closes its earlier connection.
- Until a new game starts or the room is gone, the key of one of the last game's players gets its scores and winners, with or without a seat. That begins no show, and `start` doesn't wait for them.
- Any other key is wrong, and closes the connection.

### Bots and hints
- A bot or a hint knows the whole scroll, including the panels that the plan marks `?`. It takes no account of what a crank scores for its rivals.
- `hint` gets `Hints are only for games against bots.` whenever another person has a seat, even between games.
- Anyone in a room can dismiss any of its bots, even during the show. During a game, `dismiss` is refused whoever it names. Without just one name, it gets `Give a bot's name, as in: dismiss rex`.

### The show
- The lines that stop a show also stop a replay, and they do so even if the command is then refused. A line of only spaces counts as empty. Other lines neither hurry nor delay the scenes, and half a line does nothing until it's finished.
- `start` is refused until each player has finished or stopped the show that ended their game. A new game does stop a replay.
