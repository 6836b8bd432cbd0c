// The wish cards. Points go up with how many things a wish names, and how fussy it is about them.
import ./pattern { Layout, Pattern, Thing, is_wholly_visible }
import ./scenery { View }

const hill = Thing { scenery: :hill }
const tree = Thing { scenery: :tree }
const house = Thing { scenery: :house }
const sun = Thing { scenery: :sun }
const rain = Thing { scenery: :rain }

fn near(thing: Thing) -> Thing { Thing { ..thing, layer: :near } }
fn far(thing: Thing) -> Thing { Thing { ..thing, layer: :far } }

pub table Wish   | title: Str         | points: Int | layout: Layout | things: [Thing] {
  rainbow        | "Rainbow"          | 2           | :row           | [far(sun), far(rain)]
  daybreak       | "Daybreak"         | 2           | :row           | [near(hill), far(sun)]
  shelter        | "Shelter"          | 2           | :row           | [near(rain), near(tree)]
  neighbors      | "Good Neighbors"   | 2           | :row           | [near(house), near(house)]
  lone_pine      | "Lone Pine"        | 2           | :row           | [far(tree), far(hill)]
  long_way_home  | "Long Way Home"    | 2           | :row           | [near(rain), far(house)]
  picnic         | "Picnic"           | 3           | :anywhere      | [near(tree), far(hill), sun]
  washday        | "Washday"          | 3           | :anywhere      | [near(house), far(rain), sun]
  hermitage      | "Hermitage"        | 3           | :anywhere      | [far(house), near(hill), tree]
  muddy_boots    | "Muddy Boots"      | 3           | :anywhere      | [near(rain), near(hill), house]
  high_noon      | "High Noon"        | 3           | :anywhere      | [near(sun), far(tree), house]
  storm_coming   | "Storm Coming"     | 3           | :anywhere      | [far(rain), near(tree), hill]
  blue_ridge     | "Blue Ridge"       | 4           | :anywhere      | [far(hill), far(hill), far(hill)]
  deep_woods     | "Deep Woods"       | 4           | :anywhere      | [near(tree), near(tree), far(tree)]
  market_town    | "Market Town"      | 4           | :anywhere      | [near(house), far(house), far(house)]
  woodcutter     | "Woodcutter's Hut" | 4           | :row           | [tree, house, tree]
  valley_farm    | "Valley Farm"      | 4           | :row           | [hill, house, hill]
  sunset_pass    | "Sunset Pass"      | 4           | :row           | [hill, sun, hill]
  village_green  | "Village Green"    | 4           | :row           | [house, tree, house]
  dripping_grove | "Dripping Grove"   | 4           | :row           | [tree, rain, tree]
  watershed      | "Watershed"        | 4           | :row           | [rain, hill, sun]
  orchard        | "Orchard"          | 5           | :anywhere      | [tree, tree, far(house), sun]
  wet_moors      | "Wet Moors"        | 5           | :anywhere      | [hill, hill, far(tree), rain]
  hill_town      | "Hill Town"        | 5           | :anywhere      | [house, house, far(hill), sun]
  april          | "April"            | 5           | :anywhere      | [sun, rain, far(tree), house]
  avenue         | "The Avenue"       | 7           | :row           | [house, tree, tree, house]
  postcard       | "Postcard"         | 7           | :row           | [sun, hill, house, tree]
  last_inn       | "The Last Inn"     | 7           | :row           | [house, tree, hill, rain]
  wide_world     | "The Wide World"   | 5           | :anywhere      | [hill, tree, house, sun, rain]
}

pub fn Wish.pattern(self) -> Pattern { Pattern { layout: @layout, things: @things } }

pub spec fn Wish.comes_true(self, view: View) -> Bool { is_wholly_visible(@layout, @things, view) }

pub fn Wish.is_in(self, view: View) -> Bool {
  claim result == @comes_true(view)

  @pattern().is_in(view)
}
