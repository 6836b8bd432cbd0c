// What `help` and `rules` print.

pub const commands: Str = """
  rules                   how to play
  rooms                   list the rooms that have a free seat
  join ROOM NAME          sit down in a room, which is made if it's new
  bot NAME LEVEL          seat an easy or hard bot, as in: bot rex easy
  dismiss NAME            remove a bot, between games
  start                   begin a game for the 2 to 5 players in the room
  look                    see the table again
  paint TILE LAYER PANEL  paint ahead of the window, as in: paint tree near 2
  swap WISH               give up a wish for a new one, as in: swap 3
  crank NOTCHES           wind on by 1, 2 or 3 notches, and end your turn
  preview NOTCHES         see the window that a crank would bring, and what you
                          would score, as in: preview 2
  hint                    see your best turn, if all your rivals are bots
  skip                    crank one notch for a rival who is away, or whose
                          turn has lasted five minutes
  show                    watch the last game's show again
  leave                   leave the room. Be careful with this command:
                          a game ends for good once every person has typed it
  rejoin ROOM KEY         take your seat back after leaving or being cut off
  quit                    hang up

  """

pub const rules: Str = """
  A walker sets out along a painted scroll, which winds from right to left past
  a window six panels wide. Each notch of the crank moves the far layer by one
  panel and the near layer by two. Whatever is near hides what's behind it.

  You hold three secret wishes, each for a certain view. On your turn, take up
  to two actions: paint a tile from the tray, or swap a wish. You can paint on
  any blank panel of the six ahead of the window. Then crank:

    crank 1   brings in far 1        and near 1 to 2
    crank 2   brings in far 1 to 2   and near 1 to 4
    crank 3   brings in far 1 to 3   and near 1 to 6

  Where the crank stops, each player scores every wish of theirs that's wholly
  in view, and draws another. "In a row" means side by side, facing either way.
  A thing can be on either layer unless the wish says near or far.

  To look first, type preview 1, 2 or 3, on anyone's turn. It shows the window
  that such a crank would bring now, and what you would score. It uses no
  action, and only you see it. Your rivals' wishes are secret, so it leaves out
  whatever they would score.

  Once a turn has lasted five minutes, or at once if its player is away, any
  other player may skip it. That cranks one notch, and paints and swaps stand.

  After the last round, the highest score wins, and the whole show is played.

  Bots can fill the table. Each has secret wishes, and plays two seconds into
  its turn for the most points that it can get on that crank. An easy bot paints
  at most one tile a turn, and a hard bot two. If all your rivals are bots, hint
  gives the turn that a hard bot would take in your place.

  """
