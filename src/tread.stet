// The depths of a tire's tread, in whole millimeters.

pub type Depth = Int where 0 <= it <= 200
