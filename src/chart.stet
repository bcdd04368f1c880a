// The airspace that an exercise's author loads. Nothing in it can be changed or removed, so a route
// that was expanded from it stays right.
import bytes { Bytes }
import ./geometry { Point }
import ./names { Name }
import ./refusal { Refusal }

const max_fixes = 10_000

pub type Chart { pub readonly fixes: Map<Name, Point> = Map() }

pub Chart is Bytes

pub fn Chart.new() -> Chart { Chart {} }

pub fn Chart.add_fix(edit self, name: Name, position: Point) {
  if @fixes.has(name) { fail Refusal.exists }
  if @fixes.size >= max_fixes { fail Refusal.over_quota }
  @fixes[name] = position
}
