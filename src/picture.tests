import ./fixtures { view_of }

test "each thing is drawn in its own column, with the walker on the road below" {
  expect draw(view_of("HOUSE . RAIN hill sun TREE"), 0).lines() == [
    `.==========================================================================.`,
    `||        (                 .--..--.                 \ | /       .%%%%.   ||`,
    `||   _____||               (        )      /\       -- O --    .%%%%%%%%. ||`,
    `||  /      \                '------'      /  \/\     / | \     %%%%%%%%%% ||`,
    `|| /________\ ............  / / / / / .../    \ \.............  '%%\/%%'  ||`,
    `|| | []  __ |              / / / / /                               ||     ||`,
    `|| |____|__||             ~~~~~~~~~~~                           ,,/__\,,  ||`,
    `||                             o                                          ||`,
    `||                            /|\                                         ||`,
    `||_______.________,____o______/ \_.________,____o__________.________,____o||`,
    `'= near house ============ near rain == far hill == far sun == near tree =='`,
  ]
}

test "the frame is square whatever is in it" (view: View, position: u8) {
  expect draw(view, position).lines().all(line => line.size == width + 4)
}
