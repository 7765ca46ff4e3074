// Short ways for a test to write points and shapes, in millimeters.
import ./geometry { Point }
import ./shape { Shape }

pub fn points_of(pairs: [(Int, Int)]) -> List<Point> { pairs.map(((x, y)) => Point { x, y }) }

pub fn shape_of(pairs: [(Int, Int)]) -> Shape { Shape.around(points_of(pairs)) }
