// The airspace that most tests use. The fixes lie on one line, along the airway J1:
//
//     |   WEST  |   MID   |  EAST |
//       A  B  C   D  E  F   G   H
pub const airspace: List<Text> = [
  "FIX A 10,50",
  "FIX B 50,50",
  "FIX C 90,50",
  "FIX D 110,50",
  "FIX E 150,50",
  "FIX F 190,50",
  "FIX G 210,50",
  "FIX H 290,50",
  "AIRWAY J1 A B C D E F G H",
  "SECTOR WEST 0,0 100,0 100,100 0,100",
  "SECTOR MID 100,0 200,0 200,100 100,100",
  "SECTOR EAST 200,0 300,0 300,100 200,100",
]

// Here L and M are on the line between the sectors, and a leg from P to C meets WEST's corner.
pub const fixes_on_a_line: List<Text> = [
  "SECTOR WEST 0,0 100,0 100,100 0,100",
  "SECTOR EAST 100,0 200,0 200,100 100,100",
  "FIX A 20,50",
  "FIX B 60,50",
  "FIX L 100,50",
  "FIX M 100,80",
  "FIX C 140,50",
  "FIX D 180,50",
  "FIX W 60,20",
  "FIX P 60,150",
  "AIRWAY J1 A B L C D",
]

// NORTH lies along the top of WEST and EAST, and FAR is beyond EAST. L is on the line between WEST
// and EAST.
pub const room_to_turn: List<Text> = [
  "SECTOR WEST 0,0 100,0 100,100 0,100",
  "SECTOR EAST 100,0 200,0 200,100 100,100",
  "SECTOR NORTH 0,100 200,100 200,200 0,200",
  "SECTOR FAR 200,0 300,0 300,100 200,100",
  "FIX A 20,50",
  "FIX B 60,50",
  "FIX C 140,50",
  "FIX D 180,50",
  "FIX E 260,50",
  "FIX G 280,20",
  "FIX L 100,50",
  "FIX N 60,150",
  "FIX Q 140,150",
  "FIX W 60,20",
  "AIRWAY J1 A B C D E",
]

// J1 runs through all three. W is off it in WEST, and G in FAR.
pub const three_sectors: List<Text> = [
  "SECTOR WEST 0,0 100,0 100,100 0,100",
  "SECTOR EAST 100,0 200,0 200,100 100,100",
  "SECTOR FAR 200,0 300,0 300,100 200,100",
  "FIX A 20,50",
  "FIX B 60,50",
  "FIX C 140,50",
  "FIX D 180,50",
  "FIX E 260,50",
  "FIX G 280,20",
  "FIX W 60,20",
  "AIRWAY J1 A B C D E",
]
