# The Cranked Landscape

A tile game for two to five players, served over TCP. You paint a long scroll ahead of a walker, crank it past a small window, and score when the view is one that you secretly wished for. At the end, the server plays the whole show.

    .==========================================================================.
    ||        (                                          \ | /       .%%%%.   ||
    ||   _____||                               /\       -- O --    .%%%%%%%%. ||
    ||  /      \                              /  \/\     / | \     %%%%%%%%%% ||
    || /________\ .........................../    \ \.............  '%%\/%%'  ||
    || | []  __ |                                                      ||     ||
    || |____|__||                                                   ,,/__\,,  ||
    ||                             o                                          ||
    ||                            /|\                                         ||
    ||_______.________,____o______/ \_.________,____o__________.________,____o||
    '= near house ========================= far hill == far sun == near tree =='

         in the window                       < 1     2     3     4     5     6
    far  ?     .     .     hill  sun   ?     < .     house .     .     .     .
    near house .     .     .     .     tree  < .     .     .     .     .     .

## Running it

    stet build
    tmp/main --listen 127.0.0.1:7070

Each player connects with a line-by-line client, such as `nc 127.0.0.1 7070`, in a terminal that's 80 columns wide. One types `join attic ann`, another types `join attic bo`, and either types `start`. `rules` explains the game, and `help` lists the commands.

Games are kept in memory, so a restart ends them. There are no accounts, and the connection isn't encrypted.

## Playing

You hold three wishes, such as `tree | house | tree in a row`. On your turn, take up to two actions, and then crank.

| Command | What it does |
|-|-|
| `paint tree near 2` | An action: drafts a tile from the tray, if it's there, onto one of the six panels ahead of the window. The tray is refilled to five after each turn. |
| `swap 3` | An action: gives up your third wish for a new one. |
| `crank 2` | Winds on by 1, 2 or 3 notches. Each moves the far layer one panel and the near layer two, so near things overtake far things and hide them. |

Where the crank stops, every player scores each of their wishes that's wholly in view, and draws another. A `?` marks a hidden panel, and it pays to remember what's there. The highest score wins after 10, 8, 6 or 5 rounds, for 2, 3, 4 or 5 players.

If you're cut off, the `rejoin` line that you were given gets your seat back. Meanwhile the others can wait for you, or `skip` your turn.

## What's proved

- The window's view has every near tile that's in the window, and has a far tile just when no near tile is in front of it.
- Only a crank scores. It grants each player exactly those wishes in their hand that match the view where it stops, and a wish matches only if each thing that it names is in that view.
- No move winds the scroll backward, and a crank winds it forward by the notches asked for.
- No move changes a panel that has entered the window, and paint is never painted over.
- The game accepts a move only for the seat whose turn it is, always accepts that seat's crank, and is unchanged by a move that it refuses.

## What's only tested

- The rest of matching: that a wish in view does match, that rows are side by side, and that one tree can't stand for two. These are compared with a slow model.
- Drawing the view, adding up scores, and the show.
- That wishes stay private, and that a connection plays only its own seat.
- Parsing, rooms, rejoining, skipping, and slow or simultaneous clients.

test/games.py plays whole games against the built server, and checks each window and score against a scroll of its own.

## The code

| In src/ | Job |
|-|-|
| scenery, scroll, pattern, wishes, player, game, deal | The rules, and the shuffle |
| picture, screen, show, guide | What players see |
| protocol, room, hall, outbox | Commands, seats, and who is told what |
| main, talk | The listener, and each connection's loop |
