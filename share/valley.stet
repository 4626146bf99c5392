// Rime Valley, which is invented. Three paths run along it, and each has four numbered markers.

pub const map_width = 800
pub const map_height = 640
pub const meters_per_unit = 5

// `x` and `y` are a marker's place on the map, east and south of its top left corner.
pub table Marker | number: Int | title: Str      | x: Int | y: Int {
  windy_gap      | 1           | "Windy Gap"     | 110    | 170
  raven_crag     | 2           | "Raven Crag"    | 300    | 135
  high_cairn     | 3           | "High Cairn"    | 500    | 150
  eagle_pass     | 4           | "Eagle Pass"    | 690    | 120
  trailhead      | 5           | "Trailhead"     | 90     | 370
  old_mill       | 6           | "Old Mill"      | 280    | 335
  stone_bridge   | 7           | "Stone Bridge"  | 475    | 350
  frozen_tarn    | 8           | "Frozen Tarn"   | 670    | 310
  birch_stand    | 9           | "Birch Stand"   | 140    | 555
  loggers_hut    | 10          | "Loggers' Hut"  | 330    | 530
  black_bog      | 11          | "Black Bog"     | 520    | 555
  spruce_hollow  | 12          | "Spruce Hollow" | 705    | 515
}

pub fn Marker.label(self) -> Text { "{@number} {@title}" }

// The ridge, river and forest paths all begin at the trailhead.
pub const paths: List<List<Marker>> = [
  [:trailhead, :windy_gap, :raven_crag, :high_cairn, :eagle_pass],
  [:trailhead, :old_mill, :stone_bridge, :frozen_tarn],
  [:trailhead, :birch_stand, :loggers_hut, :black_bog, :spruce_hollow],
]
