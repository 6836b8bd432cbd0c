# Notes

## Open questions about the spec
- **Whose wishes does a crank score?** Everyone's, so a careless crank can hand points to a rival. Only the view where the crank stops counts, and not those that it passes.
- **Does near weather hide things too?** Yes. The spec says "always", so any near tile hides the whole far panel behind it. The walker is on the road below the scenery, and hides nothing.
- **When does a game end?** After a fixed number of rounds, so that everyone has as many turns. The scroll is as long as the players wind it.
- **Should games survive a restart?** The spec doesn't ask for it, so they're kept in memory only.

## Rules that must always hold
1. My wish scores only when everything it names is visible in the window at once, and then it does score.
2. Near scenery always hides what lies directly behind it.
3. The scroll never winds backward, and every turn ends by winding it forward.
4. Nothing can be painted once it has entered the window, so the final show is the one we played.
5. Nobody else sees my wishes until they come true.
6. Nobody can play my turn while I'm at the table, and a move that's refused costs me nothing.
7. A player who drops out or stops reading can't freeze the game for the rest of us.
