import json { Json }

// A position or an offset, with y pointing down. So an angle that grows goes clockwise.
pub data Point { x: F64 = 0.0, y: F64 = 0.0 }
pub Point is vector
pub Point is Json
