{"lanes": [
  {"points_mm": [[0, 10000], [0, 270000], [-9000, 291000], [-30000, 300000], [-270000, 300000],
                 [-291000, 291000], [-300000, 270000], [-300000, 30000], [-291000, 9000],
                 [-270000, 0], [-10000, 0]],
   "next": [2, 3], "cars": 8},
  {"points_mm": [[10000, 0], [270000, 0], [291000, -9000], [300000, -30000], [300000, -270000],
                 [291000, -291000], [270000, -300000], [30000, -300000], [9000, -291000],
                 [0, -270000], [0, -10000]],
   "next": [4, 5], "speed_limit_kmh": 70, "cars": 8},
  {"points_mm": [[-10000, 0], [10000, 0]], "next": [1], "junction": 0},
  {"points_mm": [[-10000, 0], [-3000, 3000], [0, 10000]], "next": [0], "junction": 0,
   "speed_limit_kmh": 20},
  {"points_mm": [[0, -10000], [0, 10000]], "next": [0], "junction": 0},
  {"points_mm": [[0, -10000], [3000, -3000], [10000, 0]], "next": [1], "junction": 0,
   "speed_limit_kmh": 20}
]}
