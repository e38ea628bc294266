// The grid that bases stand on. Cell (0, 0) is a map's north-west corner.

pub const max_map_side = 65_536

pub type MapSide = Int where 1 <= it <= max_map_side
