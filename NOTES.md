# Notes

## Open questions about the spec
- **Whose wishes does a crank score?** Everyone's, so a careless crank can hand points to a rival. Only the view where the crank stops counts, and not those that it passes.
- **Does near weather hide things too?** Yes. The spec says "always", so any near tile hides the whole far panel behind it. The walker is on the road below the scenery, and hides nothing.
- **When does a game end?** After a fixed number of rounds, so that everyone has as many turns. The scroll is as long as the players wind it.
- **Should games survive a restart?** The spec doesn't ask for it, so they're kept in memory only.
- **Should a turn have a time limit?** It has none, so a player who keeps typing but never cranks can stall their own room. The others can leave for another. If a player just walks off, those who wait in silence can reach the 30 minutes first, and be the ones who are cut off. The alternative is to allow `skip` after a few minutes, which would weaken rule 6.
- **Should a game outlive its last connection?** It doesn't, so if the players share a network and all are cut off at once, their keys no longer work. The alternative is to keep a limited number of empty games for a while, with their room names.
- **Should a room be private?** None is. A stranger can take its free seats, start a game and stall it. The alternative is a password, or a host who alone can start.

## Rules that must always hold
1. My wish scores only when everything it names is visible in the window at once, and then it does score.
2. Near scenery always hides what lies directly behind it.
3. The scroll never winds backward, and every turn ends by winding it forward.
4. Nothing can be painted once it has entered the window, so the final show is the one we played.
5. Nobody else sees my wishes until they come true.
6. Nobody can play my turn while I'm at the table, and a move that's refused costs me nothing.
7. A player who drops out or stops reading can't freeze the game for the rest of us.
8. If I'm there when the game ends, I get the whole show, unless I stop it.

## Other rules
- Turns go in the order that players joined, and anyone in the room can start the game.
- Every game opens on the same scene.
- The bag has 14 each of hills, trees and houses, and 8 each of sun and rain. The tray gets a third copy of a tile only if the bag has nothing else.
- Each player has a whole deck of wishes, so two can hold the same one. A used wish goes to the bottom of its deck.
- One visible thing can count toward several wishes, but only once in each.
- A wish that's drawn after a crank can't score until the next crank.
- Players who tie share the win.
- A room's or a player's name is 1 to 12 ASCII letters or digits. All input is read as lower case.
- `rooms` lists by name the 20 that have had a free seat the longest, and counts the rest. Anyone can join a room that has a free seat.
- A key works until its seat is given up, which happens when its player is away and no game is being played. A wrong key closes the connection, and a right one closes the seat's earlier connection.
- A room and its game are gone once nobody is in it.
- Any input stops the show for that viewer. `start` is refused until each player has finished or stopped the show that ended their game. A new game does stop a replay.
- A connection is closed after 30 minutes of silence, a line of over 256 bytes, a minute of refusing output, or falling 64 KB behind.
- After a burst of 100 lines, a connection's lines are run at 20 a second.
- After a burst of 60, each seat can be joined or rejoined 10 times a second. A faster try is refused, which one connection alone can't cause.
