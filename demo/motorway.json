{"lanes": [
  {"points_mm": [[0, -100000], [400000, -100000], [425882, -96593], [450000, -86603],
                 [470711, -70711], [486603, -50000], [496593, -25882], [500000, 0],
                 [496593, 25882], [486603, 50000], [470711, 70711], [450000, 86603],
                 [425882, 96593], [400000, 100000], [0, 100000], [-25882, 96593],
                 [-50000, 86603], [-70711, 70711], [-86603, 50000], [-96593, 25882],
                 [-100000, 0], [-96593, -25882], [-86603, -50000], [-70711, -70711],
                 [-50000, -86603], [-25882, -96593], [0, -100000]],
   "next": [0], "left": 1, "speed_limit_kmh": 100, "cars": 8},
  {"points_mm": [[0, -96500], [400000, -96500], [424976, -93212], [448250, -83571],
                 [468236, -68236], [483571, -48250], [493212, -24976], [496500, 0],
                 [493212, 24976], [483571, 48250], [468236, 68236], [448250, 83571],
                 [424976, 93212], [400000, 96500], [0, 96500], [-24976, 93212],
                 [-48250, 83571], [-68236, 68236], [-83571, 48250], [-93212, 24976],
                 [-96500, 0], [-93212, -24976], [-83571, -48250], [-68236, -68236],
                 [-48250, -83571], [-24976, -93212], [0, -96500]],
   "next": [1], "speed_limit_kmh": 100}
]}
