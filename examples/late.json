{
  "weather": [
    {
      "outdoor_f": [84, 82, 81, 80, 79, 78, 78, 79, 82, 86, 89, 92, 95, 98, 100, 101, 102, 101, 99, 96, 93, 90, 88, 87],
      "sun_w_per_m2": [0, 0, 0, 0, 0, 0, 0, 20, 190, 410, 610, 780, 900, 950, 940, 860, 720, 530, 310, 100, 0, 0, 0, 0]
    },
    {
      "outdoor_f": [87, 86, 84, 83, 82, 81, 80, 80, 81, 84, 88, 92, 96, 99, 102, 105, 107, 108, 106, 103, 99, 95, 92, 90],
      "sun_w_per_m2": [0, 0, 0, 0, 0, 0, 0, 20, 190, 410, 610, 780, 900, 950, 940, 860, 720, 530, 310, 100, 0, 0, 0, 0]
    }
  ],
  "houses": [
    {
      "name": "1970s ranch", "count": 4000,
      "unit_watts": 4300, "cooling_w": 12300, "thermostat_f": 75,
      "air_wh_per_f": 550, "wall_wh_per_f": 2400,
      "air_outdoor_w_per_f": 150, "air_wall_w_per_f": 1400, "wall_outdoor_w_per_f": 60,
      "indoor_heat_w": 900, "sunlit_m2": 2.2,
      "agreed_minutes": 120, "opt_out_percent": 3
    },
    {
      "name": "new two-story", "count": 4000,
      "unit_watts": 3900, "cooling_w": 14000, "thermostat_f": 74,
      "air_wh_per_f": 800, "wall_wh_per_f": 3400,
      "air_outdoor_w_per_f": 130, "air_wall_w_per_f": 2000, "wall_outdoor_w_per_f": 45,
      "indoor_heat_w": 1100, "sunlit_m2": 2.6,
      "agreed_minutes": 180, "opt_out_percent": 2
    },
    {
      "name": "apartment", "count": 2000,
      "unit_watts": 1900, "cooling_w": 5900, "thermostat_f": 76,
      "air_wh_per_f": 280, "wall_wh_per_f": 1500,
      "air_outdoor_w_per_f": 60, "air_wall_w_per_f": 800, "wall_outdoor_w_per_f": 20,
      "indoor_heat_w": 600, "sunlit_m2": 1.0,
      "agreed_minutes": 90, "opt_out_percent": 4
    }
  ],
  "program": {
    "raise_f": 4, "max_indoor_f": 82,
    "earliest_raise": "11:00", "latest_release": "21:00",
    "smallest_group": 250
  }
}
