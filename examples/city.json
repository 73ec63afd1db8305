{
  "weather": [
    {
      "outdoor_f": [81, 79, 78, 77, 76, 75, 75, 76, 79, 83, 87, 91, 94, 97, 100, 102, 103, 101, 98, 94, 90, 87, 85, 83],
      "sun_w_per_m2": [0, 0, 0, 0, 0, 0, 0, 20, 190, 410, 610, 780, 900, 950, 940, 860, 720, 530, 310, 100, 0, 0, 0, 0]
    },
    {
      "outdoor_f": [83, 81, 80, 79, 78, 77, 77, 78, 81, 85, 89, 93, 96, 99, 102, 104, 105, 103, 100, 96, 92, 89, 87, 85],
      "sun_w_per_m2": [0, 0, 0, 0, 0, 0, 0, 20, 190, 410, 610, 780, 900, 950, 940, 860, 720, 530, 310, 100, 0, 0, 0, 0]
    },
    {
      "outdoor_f": [84, 82, 81, 80, 79, 78, 78, 79, 82, 86, 90, 94, 97, 100, 103, 105, 106, 104, 101, 97, 93, 90, 88, 86],
      "sun_w_per_m2": [0, 0, 0, 0, 0, 0, 0, 20, 190, 410, 610, 780, 900, 950, 940, 860, 720, 530, 310, 100, 0, 0, 0, 0]
    },
    {
      "outdoor_f": [85, 83, 82, 81, 80, 79, 79, 80, 83, 87, 91, 95, 98, 101, 104, 106, 107, 105, 102, 98, 94, 91, 89, 87],
      "sun_w_per_m2": [0, 0, 0, 0, 0, 0, 0, 20, 190, 410, 610, 780, 900, 950, 940, 860, 720, 530, 310, 100, 0, 0, 0, 0]
    },
    {
      "outdoor_f": [86, 84, 83, 82, 81, 80, 80, 81, 84, 88, 92, 96, 99, 102, 105, 107, 108, 106, 103, 99, 95, 92, 90, 88],
      "sun_w_per_m2": [0, 0, 0, 0, 0, 0, 0, 20, 190, 410, 610, 780, 900, 950, 940, 860, 720, 530, 310, 100, 0, 0, 0, 0]
    }
  ],
  "houses": [
    {
      "name": "1950s bungalow", "count": 24000,
      "unit_watts": 3500, "cooling_w": 10100, "thermostat_f": 76,
      "air_wh_per_f": 460, "wall_wh_per_f": 2000,
      "air_outdoor_w_per_f": 120, "air_wall_w_per_f": 1200, "wall_outdoor_w_per_f": 45,
      "indoor_heat_w": 720, "sunlit_m2": 1.9,
      "agreed_minutes": 90, "opt_out_percent": 3
    },
    {
      "name": "1970s ranch", "count": 41000,
      "unit_watts": 4300, "cooling_w": 12300, "thermostat_f": 75,
      "air_wh_per_f": 550, "wall_wh_per_f": 2400,
      "air_outdoor_w_per_f": 150, "air_wall_w_per_f": 1400, "wall_outdoor_w_per_f": 60,
      "indoor_heat_w": 900, "sunlit_m2": 2.2,
      "agreed_minutes": 120, "opt_out_percent": 3
    },
    {
      "name": "1980s split-level", "count": 22500,
      "unit_watts": 4500, "cooling_w": 13000, "thermostat_f": 74,
      "air_wh_per_f": 600, "wall_wh_per_f": 2800,
      "air_outdoor_w_per_f": 160, "air_wall_w_per_f": 1500, "wall_outdoor_w_per_f": 64,
      "indoor_heat_w": 1000, "sunlit_m2": 2.4,
      "agreed_minutes": 150, "opt_out_percent": 3
    },
    {
      "name": "manufactured home", "count": 9500,
      "unit_watts": 3200, "cooling_w": 8900, "thermostat_f": 74,
      "air_wh_per_f": 370, "wall_wh_per_f": 1700,
      "air_outdoor_w_per_f": 100, "air_wall_w_per_f": 990, "wall_outdoor_w_per_f": 40,
      "indoor_heat_w": 590, "sunlit_m2": 1.6,
      "agreed_minutes": 90, "opt_out_percent": 3
    },
    {
      "name": "1990s two-story", "count": 33000,
      "unit_watts": 3800, "cooling_w": 14000, "thermostat_f": 75,
      "air_wh_per_f": 730, "wall_wh_per_f": 3100,
      "air_outdoor_w_per_f": 120, "air_wall_w_per_f": 1800, "wall_outdoor_w_per_f": 45,
      "indoor_heat_w": 1100, "sunlit_m2": 2.4,
      "agreed_minutes": 150, "opt_out_percent": 2
    },
    {
      "name": "new two-story", "count": 36000,
      "unit_watts": 3900, "cooling_w": 14000, "thermostat_f": 74,
      "air_wh_per_f": 800, "wall_wh_per_f": 3400,
      "air_outdoor_w_per_f": 130, "air_wall_w_per_f": 2000, "wall_outdoor_w_per_f": 45,
      "indoor_heat_w": 1100, "sunlit_m2": 2.6,
      "agreed_minutes": 180, "opt_out_percent": 2
    },
    {
      "name": "new single-story", "count": 28000,
      "unit_watts": 3000, "cooling_w": 11800, "thermostat_f": 75,
      "air_wh_per_f": 630, "wall_wh_per_f": 2600,
      "air_outdoor_w_per_f": 100, "air_wall_w_per_f": 1700, "wall_outdoor_w_per_f": 35,
      "indoor_heat_w": 860, "sunlit_m2": 2.2,
      "agreed_minutes": 180, "opt_out_percent": 2
    },
    {
      "name": "large custom home", "count": 8000,
      "unit_watts": 5100, "cooling_w": 20000, "thermostat_f": 73,
      "air_wh_per_f": 1100, "wall_wh_per_f": 4700,
      "air_outdoor_w_per_f": 190, "air_wall_w_per_f": 2800, "wall_outdoor_w_per_f": 62,
      "indoor_heat_w": 1500, "sunlit_m2": 3.7,
      "agreed_minutes": 120, "opt_out_percent": 2
    },
    {
      "name": "apartment", "count": 45000,
      "unit_watts": 1900, "cooling_w": 5900, "thermostat_f": 76,
      "air_wh_per_f": 280, "wall_wh_per_f": 1500,
      "air_outdoor_w_per_f": 60, "air_wall_w_per_f": 800, "wall_outdoor_w_per_f": 20,
      "indoor_heat_w": 600, "sunlit_m2": 1.0,
      "agreed_minutes": 90, "opt_out_percent": 4
    },
    {
      "name": "top-floor apartment", "count": 17000,
      "unit_watts": 2000, "cooling_w": 6800, "thermostat_f": 76,
      "air_wh_per_f": 320, "wall_wh_per_f": 1600,
      "air_outdoor_w_per_f": 65, "air_wall_w_per_f": 890, "wall_outdoor_w_per_f": 22,
      "indoor_heat_w": 650, "sunlit_m2": 1.1,
      "agreed_minutes": 105, "opt_out_percent": 4
    },
    {
      "name": "condominium", "count": 15000,
      "unit_watts": 2200, "cooling_w": 7100, "thermostat_f": 77,
      "air_wh_per_f": 370, "wall_wh_per_f": 1800,
      "air_outdoor_w_per_f": 77, "air_wall_w_per_f": 1100, "wall_outdoor_w_per_f": 26,
      "indoor_heat_w": 740, "sunlit_m2": 1.2,
      "agreed_minutes": 120, "opt_out_percent": 4
    },
    {
      "name": "townhouse", "count": 21000,
      "unit_watts": 2900, "cooling_w": 9400, "thermostat_f": 77,
      "air_wh_per_f": 450, "wall_wh_per_f": 2500,
      "air_outdoor_w_per_f": 94, "air_wall_w_per_f": 1200, "wall_outdoor_w_per_f": 32,
      "indoor_heat_w": 1000, "sunlit_m2": 1.5,
      "agreed_minutes": 135, "opt_out_percent": 4
    }
  ],
  "program": {
    "raise_f": 4, "max_indoor_f": 82,
    "earliest_raise": "11:00", "latest_release": "21:00",
    "smallest_group": 1000
  }
}
