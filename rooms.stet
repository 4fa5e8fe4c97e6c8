// Assembles hand-drawn rooms into a dungeon that has the connections and loops that you ask for.
//
//     planner = Planner.new(Level { shapes, rooms, connections })
//     floor = planner.arrange(seed)
//     Console.print(floor.draw(planner.level))

pub module

import ./floor
import ./geometry
import ./level
import ./planner
import ./shape
import ./site
import ./stuck

// What the designer draws and asks for.
pub type Shape = shape.Shape
pub type Tile = shape.Tile
pub type Door = shape.Door
pub type Level = level.Level
pub type Room = level.Room
pub type Site = site.Site
pub type Pin = site.Pin

// The search, and what it returns.
pub type Planner = planner.Planner
pub type Floor = floor.Floor
pub type Placement = floor.Placement
pub type Doorway = floor.Doorway
pub const default_effort = planner.default_effort

// What can go wrong.
pub type ShapeError = shape.ShapeError
pub type LevelError = level.LevelError
pub type Stuck = stuck.Stuck

pub type Point = geometry.Point
pub type Side = geometry.Side
pub type Area = geometry.Area
pub type Orientation = geometry.Orientation
pub type QuarterTurns = geometry.QuarterTurns
