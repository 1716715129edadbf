// The depths of a tire's tread, in whole millimeters.
import sql { Row }

pub type Depth = Int where 0 <= it <= 200

// A tire's depth, along with its line's for a new tire and a worn-out one.
pub data Tread is Row { new_mm: Depth, worn_mm: Depth, tread_mm: Depth }
  where worn_mm < new_mm and tread_mm <= new_mm

pub fn Tread.usable_mm(self) -> Int { @new_mm - @worn_mm }

pub fn Tread.gone_mm(self) -> Int { @new_mm - @tread_mm }

// A tire can be run past its worn depth, and then has none unused.
pub fn Tread.unused_mm(self) -> Int { max(@tread_mm - @worn_mm, 0) }
