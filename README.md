# The Cranked Landscape

A tile game for two to five players, served over TCP. You paint a long scroll ahead of a walker, crank it past a small window, and score when the view is one that you secretly wished for. At the end, the server plays the whole show.

    .==========================================================================.
    ||        (                                          \ | /       .%%%%.   ||
    ||   _____||                               /\       -- O --    .%%%%%%%%. ||
    ||  /      \                              /  \/\     / | \     %%%%%%%%%% ||
    || /________\ .........................../    \ \.............  '%%\/%%'  ||
    || | []  __ |                                                      ||     ||
    || |____|__||                                                   ,,/__\,,  ||
    ||                             o                                          ||
    ||                            /|\                                         ||
    ||_______.________,____o______/ \_.________,____o__________.________,____o||
    '= near house ========================= far hill == far sun == near tree =='

         in the window                       < 1     2     3     4     5     6
    far  ?     .     .     hill  sun   ?     < .     house .     .     .     .
    near house .     .     .     .     tree  < .     .     .     .     .     .

## Running it

    stet build
    tmp/main --listen 127.0.0.1:7070

Each player connects with a line-by-line client, such as `nc 127.0.0.1 7070`, in a terminal that's 80 columns wide. One types `join attic ann`, another types `join attic bo`, and either types `start`. `rules` explains the game, and `help` lists the commands.

Games are kept in memory, so a restart ends them. There are no accounts, and the connection isn't encrypted. Rooms are public: anyone can take a free seat in any room, and start its game.

## Playing

You hold three wishes, such as `tree | house | tree in a row`. On your turn, take up to two actions, and then crank.

| Command | What it does |
|-|-|
| `paint tree near 2` | An action: drafts a tile from the tray, if it's there, onto one of the six panels ahead of the window. The tray is refilled to five after each turn. |
| `swap 3` | An action: gives up your third wish for a new one. |
| `crank 2` | Winds on by 1, 2 or 3 notches. Each moves the far layer one panel and the near layer two, so near things overtake far things and hide them. |
| `preview 2` | Shows the window that a crank of 1, 2 or 3 notches would bring right now, and what you would score. |

Where the crank stops, every player scores each of their wishes that's wholly in view, and draws another. A `?` marks a hidden panel, and it pays to remember what's there. The highest score wins after 10, 8, 6 or 5 rounds, for 2, 3, 4 or 5 players.

You can preview on anyone's turn, as often as you like. It uses no action, changes nothing, and only you read it. Its window has all that would be in view, even a tile that's hidden now. Your rivals' wishes stay secret, so it gives their scores as they stand, and the real crank may score for them too.

Once a turn has lasted five minutes, any other player may `skip` it, which cranks one notch. Paints and swaps already made stand. Nothing is skipped automatically.

If you're cut off, the `rejoin` line that you were given gets your seat back. Meanwhile the others can wait for you, or `skip` your turn at once. If the game has ended, that line tells you who won, for as long as the room has its show. If you're still in your seat, it only shows you the table.

The show plays until it ends, or you send an empty line, `start`, `show`, `leave` or `quit`. Any other line is answered between scenes.

## Bots and hints

You can practice alone against bots, or fill a table with them.

| Command | What it does |
|-|-|
| `bot rex easy`, `bot rex hard` | Seats a bot next in turn order. It stays from one game to the next. |
| `dismiss rex` | Removes a bot, between games. |
| `hint` | On your turn, if all your rivals are bots: gives the turn that a hard bot would take with your wishes and remaining actions, and what it would score. |

A bot plays its whole turn two seconds after that begins. It has secret wishes as you do, and never sees yours, any pile or the bag. It never swaps or skips. An easy bot paints at most one tile a turn, and a hard bot two. It takes the turn that scores it the most on that crank, with the fewest paints and then the fewest notches. If nothing scores, it paints the tiles that its wishes name on the first blank far panels, and cranks 1.

Bots aren't company: a room with only bots is empty. They don't move in an empty game, and the two seconds start again when someone returns.

## Limits

- **Names.** The name of a room, a person or a bot is 1 to 12 letters (a to z) or digits.
- **Silence.** You're cut off after 30 minutes of silence. Those start again whenever you type, and whenever anyone's turn begins in your game.
- **Lines.** You're also cut off if you send a line of over 256 bytes, read nothing of a reply for a minute, or fall 64 KB behind. After a burst of 100 lines, yours are run at 20 a second.
- **Coming and going.** Everyone in a room hears who comes and goes, so each seat takes 20 joins, rejoins or bots at once, and then one a second. A faster try is refused, even from one connection alone, but `leave` and `dismiss` never are. So nothing that others send can cut you off, if you read 2 KB a second.
- **Empty games.** An unfinished game is kept for 30 minutes after its last person goes, unless every person last went by `leave`. The turn's five minutes start again when someone returns to it. The server keeps at most 1,000 empty games, and one more drops the one that has been empty longest. Everyone shares that limit, so one visitor who starts and drops enough games can push all the others out.

## What's proved, and what's only tested

`stet prove` proves the statements below for every input, except where they say "only tested". They're numbered as the rules in NOTES.md are.

1. Only a crank scores. It grants each player exactly those of their wishes that are wholly in view where it stops, and the most points win.
2. Every near tile in the window is in view, and a far tile is just when no near tile is in front of it.
3. The scroll never winds backward. Only a crank winds it or ends a turn, and it winds by the notches that were asked for.
4. A paint changes just the blank panel that it names, and never one that has entered the window. The show has a scene for every notch, with the pictures that the players saw. Its captions are only tested.
5. What others are told during a game doesn't depend on your wishes until they come true, and nor does the show. The same goes for a bot's wishes, apart from what its moves suggest. That's only tested for a game's first screen, for replies between games, and for commands such as `join` and `rooms`. Nothing checks whether a reply's timing gives a wish away.
6. No other connection can act as yours or read your messages. Your move is accepted exactly when it's legal, and changes nothing if it's refused. While you're at the table on your turn, others can change the game only by `skip`, which is accepted once the turn has lasted five minutes. If you're away, it's accepted at once. Noticing that you've gone is only tested, and so is all that concerns silence, floods and slow readers.
7. Everyone who is there when a game ends counts as watching its show, and no game can start while anyone does. Playing the show to you, and stopping it, are only tested.
8. A key is 16 fresh random bytes, and `rejoin` takes only the seat whose key was given. Leaving and rejoining change no game and no other seat. If you take your seat back while the room has your game's show, you're told who won. It's only tested that nobody else is told your key, that it does get your seat back or the result, and that empty games are kept for as long as the limits say.
9. No two seats in a room have the same name.
10. A bot's choice, or a hint, depends only on its level, that seat's wishes and actions, the tray and the scroll. Its moves are legal, and are made and announced as a person's are.
11. No turn of paints and a crank that its level allows would score more for a bot or a hint, and of those that tie, it takes the shortest. Which turn it takes when nothing scores is only tested.
12. A bot plays only when a person is there and its turn is two seconds old. That the server wakes it on time is only tested.
13. A preview changes nothing, and only you read it. It has the picture that the crank would bring, and counts just those wishes of yours that the crank would grant.

The rest is only tested. That includes reading your line, finding your room, drawing the window, the wording of replies, the deal, the list of rooms, and players who act at the same time. The tests run the whole server on a simulated network and clock, compare it with simpler models, and play games against the built program.

The proofs are about commands that finish, and only the game's crank is proved never to crash. Elsewhere, some sums and lookups are checked as the server runs. A command that failed such a check would change nothing, and would close its sender's connection. A bot's turn that failed one would change nothing, and would be logged and tried again.

## The code

| In src/ | Job |
|-|-|
| scenery, scroll, pattern, wishes, player, game, deal | The rules, and the shuffle |
| bot | Choosing a turn, for a bot or a hint |
| picture, screen, show, guide | What players see |
| protocol, play, news | Reading a command, making a move, and wording what happened |
| seat, pacing, room | A seat, how fast it can change hands, and one room's state and commands |
| room/seating, keys, turns, audience, bots | Joining and leaving, coming back, play, the show and bots |
| directory | All the rooms, and the queues of open rooms, empty games and bots that are due |
| hall, outbox | The visitors, where each command goes, and who is told what |
| main, talk, autoplay | The listener, each connection's loop, and the task that plays the bots |
| room/specs, room/privacy, proofs/ | The terms of the room's claims, the proof that wishes stay private, and lemmas |
| simulated/ | Tests that run the whole server on a simulated network, with a file for each topic |
