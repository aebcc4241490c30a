// Scans that the worked cases in several files share.

pub const noisy_block: List<(Int, Int)> = [
  (0, 0),
  (40, 1),
  (80, 0),
  (79, 15),
  (80, 30),
  (40, 28),
  (0, 30),
  (0, 0),
]

pub const loose_points: List<(Int, Int)> = [
  (10, 10),
  (0, 30),
  (20, 0),
  (0, 0),
  (5, 5),
  (40, 0),
  (0, 30),
  (8, 9),
]

pub const ties_out_of_order: List<(Int, Int)> = [(0, 0), (30, 80), (0, 80), (30, 0)]

pub const two_notches: List<(Int, Int)> = [
  (0, 0),
  (80, 0),
  (80, 30),
  (60, 30),
  (60, 26),
  (55, 30),
  (42, 30),
  (40, 5),
  (38, 30),
  (0, 30),
]

pub const clockwise_from_dent: List<(Int, Int)> = [
  (10, 8),
  (10, 8),
  (0, 0),
  (0, 0),
  (0, 20),
  (30, 20),
  (30, 0),
]

pub const deeper_by_a_hair: List<(Int, Int)> = [
  (0, 0),
  (40001, 3),
  (800040001, 40001),
  (0, 1000000),
]

pub const cracked_corner: List<(Int, Int)> = [(0, 0), (3, 4), (0, 0), (20, 0), (20, 20), (0, 20)]

pub const specked_block: List<(Int, Int)> = [(0, 0), (40, -5), (80, 0), (80, 30), (40, 28), (0, 30)]
