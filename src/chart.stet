// The airspace that an exercise's author loads. Nothing in it can be changed or removed, so a route
// that was expanded from it stays right.
import bytes { Bytes }
import ./geometry { Boundary, Point }
import ./names { Name }
import ./refusal { Refusal }

const max_fixes = 10_000
const max_airways = 2_000
const max_fixes_per_airway = 500
const max_sectors = 100
const max_corners_per_sector = 200

// In a route, this takes the place of an airway for a leg that goes straight to the next fix.
pub const direct = "DCT"

pub type Chart {
  pub readonly fixes: Map<Name, Point> = Map(),
  pub readonly airways: Map<Name, List<Name>> = Map(),
  pub readonly sectors: Map<Name, Boundary> = Map(),
}
  claim every _, airway in @airways {
    every fix in airway { @fixes.has(fix) }
  }
  claim every method { @extends(old self) }

// Whether this has all that the earlier chart had, unchanged.
pub spec fn Chart.extends(self, earlier: Chart) -> Bool {
  (every name, position in earlier.fixes { @fixes.get(name) == position })
    and (every name, fixes in earlier.airways { @airways.get(name) == fixes })
    and every name, boundary in earlier.sectors { @sectors.get(name) == boundary }
}

pub Chart is Bytes

pub fn Chart.new() -> Chart { Chart {} }

pub fn Chart.add_fix(edit self, name: Name, position: Point) {
  claim if succeeds { @fixes.get(name) == position }

  if @fixes.has(name) { fail Refusal.exists }
  if @fixes.size >= max_fixes { fail Refusal.over_quota }
  @fixes[name] = position
}

pub fn Chart.add_airway(edit self, name: Name, fixes: [Name]) {
  claim if succeeds { @airways.get(name) is some(airway) and airway == fixes }

  if name == direct or fixes.size < 2 { fail Refusal.bad_arguments }
  if @airways.has(name) { fail Refusal.exists }
  if @airways.size >= max_airways or fixes.size > max_fixes_per_airway { fail Refusal.over_quota }

  // If an airway passed a fix twice, a route couldn't say at which of them it joins or leaves.
  var seen = Set<Name>()
  for fix in fixes {
    if not @fixes.has(fix) { fail Refusal.unknown_fix(fix) }
    if not seen.add(fix) { fail Refusal.repeated_fix(fix) }
  }

  @airways[name] = copy fixes
}

pub fn Chart.add_sector(edit self, name: Name, corners: [Point]) {
  if @sectors.has(name) { fail Refusal.exists }
  if @sectors.size >= max_sectors or corners.size > max_corners_per_sector {
    fail Refusal.over_quota
  }

  @sectors[name] = Boundary.through(corners) else fail Refusal.bad_boundary
}
