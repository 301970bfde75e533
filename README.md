# Sensor Sleep Planner
A UDP server that tells battery sensors how long to sleep.
