// All that the server saves, and the ways to change it.
import bytes { Bytes }
import ./chart { Chart }
import ./geometry { Point }
import ./names { Name }

pub type Exercise { chart: Chart = Chart.new() }

pub Exercise is Bytes

pub fn Exercise.new() -> Exercise { Exercise {} }

pub fn Exercise.add_fix(edit self, name: Name, position: Point) { @chart.add_fix(name, position) }

pub fn Exercise.add_airway(edit self, name: Name, fixes: [Name]) { @chart.add_airway(name, fixes) }

pub fn Exercise.add_sector(edit self, name: Name, corners: [Point]) {
  @chart.add_sector(name, corners)
}
