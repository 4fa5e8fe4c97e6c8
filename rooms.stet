// Assembles hand-drawn rooms into a dungeon that has the connections and loops that you ask for.

pub module

import ./floor
import ./geometry
import ./level
import ./planner
import ./shape
import ./stuck

pub type QuarterTurns = geometry.QuarterTurns

pub type Point = geometry.Point
pub type Side = geometry.Side
pub type Area = geometry.Area
pub type Orientation = geometry.Orientation

pub type Tile = shape.Tile
pub type Door = shape.Door
pub type Shape = shape.Shape
pub type ShapeError = shape.ShapeError

pub type Level = level.Level
pub type Room = level.Room
pub type LevelError = level.LevelError

pub type Floor = floor.Floor
pub type Placement = floor.Placement
pub type Doorway = floor.Doorway

pub type Planner = planner.Planner
pub type Stuck = stuck.Stuck
pub const default_effort = planner.default_effort
