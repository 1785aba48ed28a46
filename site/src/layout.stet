// Where things stand in the picture. The origin is on the ground between the towers, and y is
// negative going up.
import ./town { Side }

pub const view_width = 620
pub const view_height = 700
pub const ground_depth = 44

pub const floor_width = 132
pub const floor_height = 34
pub const leg_height = 54

pub const ghost_gap = 30

// The head and its hat.
const crown_height = 160

// This much of the view is kept clear above the towers.
const sky_margin = 70

const closest_zoom = 1.55

// Any closer, and the ghosts would be off the sides of a phone.
const closest_zoom_with_ghosts = 0.7

// Which way is away from the middle of town.
pub fn outward(side: Side) -> Int {
  if side == :player { -1 } else { 1 }
}

pub fn tower_x(side: Side) -> Int { outward(side) * 98 }

pub fn ghost_x(side: Side) -> Int { tower_x(side) + outward(side) * (floor_width + ghost_gap) }

// The y of the top edge of a tower's lowest `count` floors.
pub fn level_y(count: Int) -> Int { -leg_height - count * floor_height }

fn full_height(floors: Int) -> F64 { F64(crown_height - level_y(floors)) }

// The view draws back as the towers grow, so that the tallest always fits.
pub fn zoom(tallest: Int, has_ghosts: Bool) -> F64 {
  closest = if has_ghosts { closest_zoom_with_ghosts } else { closest_zoom }
  min(closest, F64(view_height - ground_depth - sky_margin) / full_height(tallest))
}

// How far up the view a tower's hat reaches, as a percentage of the view's height.
pub fn hat_percent(floors: Int, zoom: F64) -> F64 {
  100.0 * (F64(ground_depth) + zoom * full_height(floors)) / F64(view_height)
}

// On a phone, this many of each tower's top floors stay in view.
const readable_floors = 4

// How far it is from the top of the tallest tower's hat down to the last of this tower's floors
// that have to stay in view.
pub fn readable_depth(floors: Int, tallest: Int) -> Int {
  crown_height - level_y(tallest) + level_y(max(0, floors - readable_floors))
}
