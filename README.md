# The Cranked Landscape

This is a server for a tile game that two to five people or bots play in their terminals. You paint a long scroll ahead of a walker, crank it past a small window, and score when the view is one that you secretly wished for. At the end, the server plays the whole show.

## Running it

Build the server, and start it:

    stet build
    tmp/main --listen 127.0.0.1:7070

Each player connects with a line-by-line client, such as `nc 127.0.0.1 7070`, in a terminal that's 80 columns wide. `rules` explains the game, and `help` lists the commands.

Games are kept in memory, so a restart ends them. There are no accounts, and the connection isn't encrypted. Rooms are public: anyone can take a free seat in any room, and start its game.

## A first turn

Here ann connects, seats a bot, and ends her first turn without painting. She types the lines that are marked `>`, without the mark.

    Welcome to The Cranked Landscape.
    Type join ROOM NAME to sit down, rules to learn the game, or help.
    > join attic ann
    To come back mid-game: rejoin attic e462cd6dd68a4d69dd7d543b9e5d1b92
    ann joins. In attic: ann.
    > bot rex easy
    rex joins. In attic: ann, rex (easy bot).
    Type start when everyone is here.
    > start
    ann starts the game.
    .==========================================================================.
    ||        (                                          \ | /       .%%%%.   ||
    ||   _____||                               /\       -- O --    .%%%%%%%%. ||
    ||  /      \                              /  \/\     / | \     %%%%%%%%%% ||
    || /________\ .........................../    \ \.............  '%%\/%%'  ||
    || | []  __ |                                                      ||     ||
    || |____|__||                                                   ,,/__\,,  ||
    ||                             o                                          ||
    ||                            /|\                                         ||
    ||_______.________,____o______/ \_.________,____o__________.________,____o||
    '= near house ========================= far hill == far sun == near tree =='
    Scores: ann 0, rex 0

         in the window                       < 1     2     3     4     5     6
    far  ?     .     .     hill  sun   ?     < .     house .     .     .     .
    near house .     .     .     .     tree  < .     .     .     .     .     .
    Tray: tree, tree, hill, rain, hill
    Your wishes:
      1. Deep Woods       4 points: near tree, near tree, far tree anywhere
      2. Storm Coming     3 points: far rain, near tree, hill anywhere
      3. The Wide World   5 points: hill, tree, house, sun, rain anywhere
    Round 1 of 10. Your turn: paint or swap (2 left), then crank 1, 2 or 3.
    > crank 1

    ann cranks 1 notch.
    .==========================================================================.
    ||                                       .%%%%.                           ||
    ||                             /\      .%%%%%%%%.                         ||
    ||                            /  \/\   %%%%%%%%%%                         ||
    ||.........................../    \ \.  '%%\/%%'  ........................||
    ||                                         ||                             ||
    ||                                      ,,/__\,,                          ||
    ||                             o                                          ||
    ||                            <|\                                         ||
    ||.________,____o__________.__ |\___,____o__________.________,____o_______||
    '========================== far hill = near tree =========================='
    Scores: ann 0, rex 0

         in the window                       < 1     2     3     4     5     6
    far  .     .     hill  ?     .     .     < house .     .     .     .     .
    near .     .     .     tree  .     .     < .     .     .     .     .     .
    Tray: tree, tree, hill, rain, hill
    Your wishes:
      1. Deep Woods       4 points: near tree, near tree, far tree anywhere
      2. Storm Coming     3 points: far rain, near tree, hill anywhere
      3. The Wide World   5 points: hill, tree, house, sun, rain anywhere
    Round 1 of 10. It's rex's turn.

Two seconds later, rex plays. Your key, the tray, your wishes and rex's moves vary from one game to the next, and the rest is always as shown. To play a friend, have them type `join attic bo` before anyone types `start`.

Under the window is a plan of the scroll's two layers. The panels to the right of the `<` are the ones that you can paint. A `?` marks a panel that's hidden behind near scenery, and it pays to remember what's there.

## Playing

You hold three wishes, such as `tree | house | tree in a row`. On your turn, take up to two actions, and then crank.

| Command | What it does |
|-|-|
| `paint tree near 2` | This action takes a tile from the tray, and paints it on a blank panel of the six ahead of the window. The tray is refilled to five after each turn. |
| `swap 3` | This action gives up your third wish for a new one. |
| `crank 2` | This ends your turn, and winds the scroll on by 1, 2 or 3 notches. Each moves the far layer one panel and the near layer two, so near things overtake far things and hide them. |
| `preview 2` | This shows the window that a crank of 1, 2 or 3 notches would bring right now, and what you would score. |

Where the crank stops, every player scores each of their wishes that's wholly in view, and draws another. The highest score wins after 10, 8, 6 or 5 rounds, for 2, 3, 4 or 5 players.

You can preview on anyone's turn, as often as you like. It uses no action, changes nothing, and only you read it. Its window has all that would be in view, even a tile that's hidden now. Your rivals' wishes stay secret, so it gives their scores as they stand, and the real crank may score for them too.

After the last crank, the show plays until it ends, or you send an empty line, `start`, `show`, `leave` or `quit`. Any other line is answered between scenes. `show` plays it again.

## If someone stalls or is cut off

Once a turn has lasted five minutes, any other player may `skip` it, which cranks one notch. Paints and swaps already made stand. Nothing is skipped automatically.

If you're cut off, the `rejoin` line that you were given gets your seat back. Meanwhile the others can wait for you, or `skip` your turn at once. If the game has ended, that line tells you who won, for as long as the room has its show. If you're still in your seat, it only shows you the table.

## Bots and hints

You can practice alone against bots, or fill a table with them.

| Command | What it does |
|-|-|
| `bot rex easy`, `bot rex hard` | This seats a bot next in turn order. It stays from one game to the next. |
| `dismiss rex` | This removes a bot, between games. |
| `hint` | On your turn, if all your rivals are bots, this gives the turn that a hard bot would take with your wishes and remaining actions, and what it would score. |

A bot plays its whole turn two seconds after that begins. It has secret wishes as you do, and never sees yours, any pile or the bag. It never swaps or skips. An easy bot paints at most one tile a turn, and a hard bot two. It takes the turn that scores it the most on that crank, with the fewest paints and then the fewest notches. If nothing scores, it paints the tiles that its wishes name on the first blank far panels, and cranks 1.

Bots aren't company: a room with only bots is empty. They don't move in an empty game, and the two seconds start again when someone returns.

## Limits

- **Names.** The name of a room, a person or a bot is 1 to 12 letters (a to z) or digits.
- **Silence.** You're cut off after 30 minutes of silence. Those start again whenever you type, and whenever anyone's turn begins in your game.
- **Lines.** You're also cut off if you send a line of over 256 bytes, read nothing of a reply for a minute, or fall 64 KB behind. After a burst of 100 lines, yours are run at 20 a second.
- **Coming and going.** Everyone in a room hears who comes and goes, so each seat takes 20 joins, rejoins or bots at once, and then one a second. A faster try is refused, even from one connection alone, but `leave` and `dismiss` never are. So nothing that others send can cut you off, if you read 2 KB a second.
- **Empty games.** An unfinished game is kept for 30 minutes after its last person goes, unless every person last went by `leave`. The turn's five minutes start again when someone returns to it. The server keeps at most 1,000 empty games, and one more drops the one that has been empty longest. Everyone shares that limit, so one visitor who starts and drops enough games can push all the others out.

## What's proved, and what's only tested

`stet prove` proves the statements below for every input, except where they say "only tested". They're numbered as the rules in NOTES.md are.

1. Only a crank scores. It grants each player exactly those of their wishes that are wholly in view where it stops, and the most points win.
2. Every near tile in the window can be seen. A far tile there can be seen exactly when no near tile is in front of it.
3. The scroll never winds backward. Only a crank winds it or ends a turn, and it winds by the notches that were asked for.
4. A paint fills just the blank panel that it names, and no move changes one that has entered the window. The show has a scene for every notch, with the pictures that the players saw. Its captions are only tested.
5. What others are told during a game doesn't depend on your wishes until they come true, and nor does the show. The same goes for a bot's wishes, apart from what its moves suggest. Privacy is only tested for a game's first screen, for replies between games, and for commands such as `join` and `rooms`. Nothing checks whether a reply's timing gives a wish away.
6. No other connection can act as yours or read your messages. Your move is accepted exactly when it's legal, and changes nothing if it's refused. While you're at the table on your turn, others can change the game only by `skip`, which is accepted once the turn has lasted five minutes. If you're away, it's accepted at once. Noticing that you've gone, fallen silent or stopped reading is only tested, and so is that silence and floods can't cost you your turn or your seat.
7. Every person who is there when a game ends counts as watching its show, and no game can start while anyone does. Playing the show to you, and stopping it, are only tested.
8. A key is 16 fresh random bytes, and `rejoin` takes only the seat whose key was given. Leaving and rejoining change no game and no other seat. If you take your seat back while the room has your game's show, you're told who won. It's only tested that nobody else is told your key, that it does get your seat back or the result, and that empty games are kept for as long as the limits say.
9. No two seats in a room have the same name.
10. A bot's choice, or a hint, depends only on its level, that seat's wishes and actions, the tray and the scroll. Its moves are legal, and are made and announced as a person's are.
11. No turn of paints and a crank that its level allows scores more than the one that a bot or a hint chooses. Which turn it chooses when nothing scores is only tested.
12. When the server wakes a bot, it plays its whole turn if a person is there and that turn is two seconds old, and otherwise does nothing. That it's woken on time is only tested.
13. A preview changes nothing in the room, and only you read it. It has the picture that the crank would bring, and counts just those wishes of yours that the crank would grant.

`stet prove --list-claims` gives these in full, along with some smaller rules. Everything else is only tested. That includes reading your line, finding your room, drawing the window, wording and sending the replies, the deal, the list of rooms, and players who act at the same time. The tests run the whole server on a simulated network and clock, compare it with simpler models, and play games against the built program.

The proofs are about commands that finish, and only the game's crank is proved never to crash. Elsewhere, some sums and lookups are checked as the server runs. A command that failed such a check would change nothing, and would close its sender's connection. A bot's turn that failed one would change nothing, and would be logged and tried again.

## The code

| In src/ | Job |
|-|-|
| scenery, scroll, pattern, wishes, player, game, deal | The rules, and the shuffle |
| bot | Choosing a turn, for a bot or a hint |
| picture, screen, show, guide | What players see |
| protocol, play, news | Reading a command, making a move, and wording what happened |
| seat, pacing, room | A seat, how fast it can change hands, and one room's state and commands |
| room/seating, keys, turns, audience, bots | Joining and leaving, coming back, play, the show and bots |
| directory | All the rooms, and the queues of open rooms, empty games and bots that are due |
| hall, outbox | The visitors, where each command goes, and who is told what |
| main, talk, autoplay | The listener, each connection's loop, and the task that plays the bots |
| room/specs, room/privacy, proofs/ | The terms of the room's claims, the proof that wishes stay private, and lemmas |
| simulated/ | Tests that run the whole server on a simulated network, with a file for each topic |

Most other tests are beside their modules, in .tests files. The scripts in test/ run the built server, and share test/harness.py. To check a change, run:

    stet prove --thorough
    stet test --thorough --scripts

slow/floods.py takes ten minutes, so it's run by hand, as its first lines say.
