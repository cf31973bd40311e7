{
  "power_limit_w": 180,
  "battery_wh": 350,
  "forecast": [
    {"time": "00:00", "air_c": -78},
    {"time": "06:00", "air_c": -88},
    {"time": "09:00", "air_c": -62},
    {"time": "12:00", "air_c": -34},
    {"time": "14:30", "air_c": -26},
    {"time": "17:00", "air_c": -44},
    {"time": "20:00", "air_c": -66},
    {"time": "24:40", "air_c": -78}
  ],
  "zones": [
    {"name": "wheels", "warm_w": 120, "hold_w": 24,
     "warming_c_per_min": 0.8, "cooling_c_per_min": 0.3,
     "joints": [{"name": "drive", "min_c": -45, "max_c": 50},
                {"name": "steering", "min_c": -45, "max_c": 50}]},
    {"name": "arm", "warm_w": 70, "hold_w": 12,
     "warming_c_per_min": 1, "cooling_c_per_min": 0.4,
     "joints": [{"name": "shoulder", "min_c": -40, "max_c": 50},
                {"name": "drill", "min_c": -20, "max_c": 40}]},
    {"name": "mast", "warm_w": 30, "hold_w": 5,
     "warming_c_per_min": 1.5, "cooling_c_per_min": 0.5,
     "joints": [{"name": "pan", "min_c": -50, "max_c": 50},
                {"name": "antenna", "min_c": -50, "max_c": 50}]}
  ],
  "activities": [
    {"name": "Call Earth", "priority": 1, "minutes": 20, "motor_w": 15, "joints": ["antenna"],
     "earliest_start": "08:00", "latest_end": "08:20"},
    {"name": "Drill sample", "priority": 2, "minutes": 60, "motor_w": 90,
     "joints": ["shoulder", "drill"]},
    {"name": "Drive to ridge", "priority": 3, "minutes": 75, "motor_w": 110,
     "joints": ["drive", "steering", "pan"], "earliest_start": "13:30",
     "after": [{"activity": "Photograph hole"}]},
    {"name": "Frost survey", "priority": 4, "minutes": 15, "motor_w": 10, "joints": ["pan"],
     "earliest_start": "06:00", "latest_end": "08:00"},
    {"name": "Photograph hole", "priority": 5, "minutes": 20, "motor_w": 25,
     "joints": ["shoulder"], "after": [{"activity": "Drill sample", "max_wait_minutes": 30}]},
    {"name": "Night microscopy", "priority": 6, "minutes": 90, "motor_w": 25,
     "joints": ["shoulder"], "earliest_start": "22:00"},
    {"name": "Sunset panorama", "priority": 7, "minutes": 25, "motor_w": 10, "joints": ["pan"],
     "earliest_start": "18:00", "latest_end": "19:00"}
  ]
}
