# The Cranked Landscape

A tile game for two to five players, served over TCP. You paint a long scroll ahead of a walker, crank it past a small window, and score when the view is one that you secretly wished for. At the end, the server plays the whole show.

    .==========================================================================.
    ||        (                                          \ | /       .%%%%.   ||
    ||   _____||                               /\       -- O --    .%%%%%%%%. ||
    ||  /      \                              /  \/\     / | \     %%%%%%%%%% ||
    || /________\ .........................../    \ \.............  '%%\/%%'  ||
    || | []  __ |                                                      ||     ||
    || |____|__||                                                   ,,/__\,,  ||
    ||                             o                                          ||
    ||                            /|\                                         ||
    ||_______.________,____o______/ \_.________,____o__________.________,____o||
    '= near house ========================= far hill == far sun == near tree =='

         in the window                       < 1     2     3     4     5     6
    far  ?     .     .     hill  sun   ?     < .     house .     .     .     .
    near house .     .     .     .     tree  < .     .     .     .     .     .

## Running it

    stet build
    tmp/main --listen 127.0.0.1:7070

Each player connects with a line-by-line client, such as `nc 127.0.0.1 7070`, in a terminal that's 80 columns wide. One types `join attic ann`, another types `join attic bo`, and either types `start`. `rules` explains the game, and `help` lists the commands.

Games are kept in memory, so a restart ends them. There are no accounts, and the connection isn't encrypted. Rooms are public: anyone can take a free seat in any room, and start its game.

## Playing

You hold three wishes, such as `tree | house | tree in a row`. On your turn, take up to two actions, and then crank.

| Command | What it does |
|-|-|
| `paint tree near 2` | An action: drafts a tile from the tray, if it's there, onto one of the six panels ahead of the window. The tray is refilled to five after each turn. |
| `swap 3` | An action: gives up your third wish for a new one. |
| `crank 2` | Winds on by 1, 2 or 3 notches. Each moves the far layer one panel and the near layer two, so near things overtake far things and hide them. |
| `preview 2` | Shows the window that a crank of 1, 2 or 3 notches would bring right now, and what you would score. |

Where the crank stops, every player scores each of their wishes that's wholly in view, and draws another. A `?` marks a hidden panel, and it pays to remember what's there. The highest score wins after 10, 8, 6 or 5 rounds, for 2, 3, 4 or 5 players.

You can preview on anyone's turn, as often as you like. It uses no action, changes nothing, and only you read it. Its window has all that would be in view, even a tile that's hidden now. Your rivals' wishes stay secret, so it gives their scores as they stand, and the real crank may score for them too.

Once a turn has lasted five minutes, any other player may `skip` it, which cranks one notch. Paints and swaps already made stand. Nothing is skipped automatically.

If you're cut off, the `rejoin` line that you were given gets your seat back. Meanwhile the others can wait for you, or `skip` your turn at once. If the game has ended, that line tells you who won, for as long as the room has its show. If you're still in your seat, it only shows you the table.

You're cut off after 30 minutes of silence. Those start again whenever you type, and whenever anyone's turn begins in your game.

The show plays until it ends, or you send an empty line, `start`, `show`, `leave` or `quit`. Any other line is answered between scenes.

Everyone in a room hears who comes and goes, so that's paced. Each seat takes 20 joins, rejoins or bots at once, and then one a second. A faster try is refused, even from one connection alone, but `leave` and `dismiss` never are. So nothing that others send can cut you off, if you read 2 KB a second.

An unfinished game is kept for 30 minutes after its last person goes, unless every person last went by `leave`. The turn's five minutes start again when someone returns to it. The server keeps at most 1,000 empty games, and one more drops the one that has been empty longest. Everyone shares that limit, so one visitor who starts and drops enough games can push all the others out.

## Bots and hints

You can practice alone against bots, or fill a table with them.

| Command | What it does |
|-|-|
| `bot rex easy`, `bot rex hard` | Seats a bot next in turn order. It stays from one game to the next. |
| `dismiss rex` | Removes a bot, between games. |
| `hint` | On your turn, if all your rivals are bots: gives the turn that a hard bot would take with your wishes and remaining actions, and what it would score. |

A bot plays its whole turn two seconds after that begins. It has secret wishes as you do, and never sees yours, any pile or the bag. It never swaps or skips. An easy bot paints at most one tile a turn, and a hard bot two. It takes the turn that scores it the most on that crank, with the fewest paints and then the fewest notches. If nothing scores, it paints the tiles that its wishes name on the first blank far panels, and cranks 1.

Bots aren't company: a room with only bots is empty. They don't move in an empty game, and the two seconds start again when someone returns.

## What's proved

The numbers are those of the rules in NOTES.md. They all share these gaps:

- Parsing the line that you type, and finding your room, are only tested.
- So is what you read back, unless a rule below says otherwise: drawing the window and the plan, printing wishes, scores, winners, hints and refusals, and passing a room's messages on unchanged.
- The proofs are about commands that finish. Only the game's crank, with its scoring and its refill of the tray, is also proved never to crash.

1. **Scoring.** Only a crank scores. It grants each player exactly those wishes in their hand that are wholly visible where it stops: each thing named has a column of its own, and things "in a row" are side by side, facing either way. Their other wishes stay in their hand. The winners are those whose granted wishes add up to the most points.
2. **Hiding.** The view has every near tile that's in the window, and has a far tile just when no near tile is in front of it.
3. **Winding.** The scroll never winds backward. Only a crank winds it or ends a turn, and it winds by the notches asked for.
4. **Painting and the show.**
   - A paint puts its tile on the blank panel asked for, takes it from the tray and uses an action. No move changes any other panel, or one that has entered the window. A swap replaces just the wish asked for, and uses an action.
   - The game that's kept for the show is the one that ended. It has a scene for every notch, and where a crank stopped, the scene has the picture that the table had then. The captions, and sending the scenes in order and on time, are only tested.
5. **Private wishes.**
   - During a game, what the room tells the others doesn't depend on your hand or the pile that you draw from, except through the wishes that come true. That covers `look`, `hint`, `preview`, `paint`, `swap`, `crank`, `skip`, `bot`, `dismiss`, `start` and `show`, accepted or refused, and leaving and rejoining, whoever does them. It covers a `rejoin` from someone who is already in that seat, too.
   - It covers a bot's turn too. A bot's own wishes are as private, apart from what its moves suggest.
   - No scene of the show depends on a hand or a pile.
   - Privacy is only tested for a game's first screen, replies between games, and other commands, such as `join` and `rooms`. Nothing checks whether a reply's timing gives a wish away.
6. **Your own turn.**
   - No connection can send commands as another, or read messages that are addressed to another.
   - A move is played just as it was given, for its sender's own seat, and is accepted exactly when it's legal. While you're at the table and it's your turn, nobody else's command changes the game, except a `skip` once the turn has lasted five minutes. A move that's refused changes nothing.
   - `join` only adds a seat, `leave` empties only the sender's, and `rejoin` takes only the seat whose key was given. None of them changes another seat. That they're accepted when they should be is only tested.
7. **Players who drop out or stall.**
   - `skip` is never accepted on a bot's turn. On a person's, it's accepted exactly when they're away, or it comes from a rival and the turn has lasted five minutes. It only cranks one notch for them.
   - The clock starts with each turn, and nothing restarts it but the first player back to an empty game.
   - The bag of tiles never runs out.
   - The messages waiting for you stay whole and in order. If too many pile up, no more are added, and your connection is marked to be closed.
   - Noticing that a player has gone, fallen silent or stopped reading is only tested.
8. **The whole show.** When a game ends, every person who is there counts as watching, and no bot ever does. While anyone is watching, `start` is refused and the show can't change. That the show then begins, which lines stop it, and that you count as watching for just as long as yours plays, are only tested.
9. **Coming back.**
   - Leaving and rejoining change no game and no key. That your key does get your seat back is only tested, and so is what it gets while you're in that seat.
   - A room with a person in it never counts as abandoned. An empty one does at once, unless it has an unfinished game that someone last left other than by `leave`. Then it does after 30 minutes. That the server drops just those rooms, and the longest-empty game beyond 1,000, is only tested.
10. **Keys.** A person's new key is 16 fresh random bytes, in hex. That only its player is told it is only tested.
11. **Names.** No two seats in a room have the same name.
12. **Bots don't cheat.**
    - A bot's choice, or a hint, depends only on its level, that seat's hand and actions left, the tray and the scroll, including its hidden panels. It has no more paints than its level allows, and the game accepts each of its moves.
    - The room makes just those moves for the bot, and announces them as it does a person's.
    - Nobody ever sits in a bot's seat. `bot` only adds a seat, `dismiss` only removes the named bot's, and neither is accepted during a game. When else they're refused is only tested.
    - `hint` is accepted exactly when it's your turn and all your rivals are bots. It changes nothing, and only you read it.
13. **Bots don't pass up points.** A bot's turn, or a hint, scores just the points that were worked out for it. No turn of paints and a crank that the game accepts and the level allows scores more. If it scores at all, none ties it with fewer paints, or with as many and fewer notches. The order of its paints, and which turn it takes when nothing scores, are only tested.
14. **Bots keep time.** When a room is asked to play its bot, it plays one whole turn if a person is there and that turn began at least two seconds ago, and otherwise nothing changes. That the server does ask each room on time is only tested.
15. **A preview changes nothing.** A room accepts `preview` exactly when a game is being played. The room stays just as it was, with its turn's clock, and only the sender is told anything. That a preview doesn't delay a bot is only tested.
16. **A preview is right for you.** On anyone's turn, it has the picture that the table would have after that crank, and gives you just the wishes that the crank would grant you. It counts none of your rivals' wishes, even those that the crank would grant.
17. **Who won.** If you played the last game, and take your seat back while the room has its show, you're told its scores and winners. What your key gets once that seat has been given up is only tested.
18. **Silence and floods.** That neither costs you your turn or your seat is only tested.

## What's only tested

Besides what's named above, that's the deal, the tray's variety, listing and removing rooms, pacing, and clients that act at the same time.

- src/hall.tests runs the same commands in two halls that differ only in one player's deck, and compares all that the others read.
- src/hall.tests also checks skipping and empty games against a plain model, and tries every key that was given out at each point in a game's life.
- src/hall.tests checks the bots' timing against another model, and that a bot's turn that panics holds up no other room.
- src/hall.tests has four rivals repeat any commands, and checks that a reader of 2 KB a second keeps up, and that they can't use up her seat's allowance.
- src/practice.tests plays with bots and hints on a simulated network, and test/bots.py plays 100 such games at once on the built server.
- src/preview.tests compares whole previews with their expected text on a simulated network, including one that races a crank.
- src/main.tests runs the server on a simulated network, and compares a whole show with the windows that its players saw.
- src/main.tests also checks the moment that silence cuts a player off against a model, times each scene while its viewer types, and floods a slow reader for ten minutes.
- slow/floods.py floods slow readers on the built server. It takes ten minutes, so it's run by hand.
- test/full_server.py checks that connections that never finish a line can't keep a newcomer out.
- test/crowd.py checks that listing 5,000 rooms doesn't hold up the built server, and src/hall.tests that no command's work grows with the number of rooms.
- test/empty_games.py leaves 1,001 empty games on the built server, and comes back to each.
- test/games.py plays whole games against the built server, and checks each window, score and preview against a scroll of its own.

That a visitor's room exists and has their seat is checked at run time, as are some indexes and sums. A command that failed such a check would change nothing, and would close its sender's connection. A bot's turn that failed one would change nothing, and would be logged and tried again.

## The code

| In src/ | Job |
|-|-|
| scenery, scroll, pattern, wishes, player, game, deal | The rules, and the shuffle |
| bot | Choosing a turn, for a bot or a hint |
| picture, screen, show, guide | What players see |
| protocol, room, hall, outbox | Commands, seats, and who is told what |
| main, talk, autoplay | The listener, each connection's loop, and the task that plays the bots |
| privacy, proofs/ | The proof that wishes stay private, and lemmas |
