# One track is closed for relaying on Harden bank, and the Saturday morning timetable is unchanged.
from Ashby
to Brigg

# Signal sections, in order from Ashby.
section A1 1100m 100km/h
section A2 900m  100km/h
section A3 800m  100km/h
section S1 1400m 80km/h shared
section S2 1300m 80km/h shared
section S3 1500m 80km/h shared
section B2 900m  100km/h
section B1 1100m 100km/h

gradient 2km   5.5km 1.2%
gradient 6.5km 8.5km -0.8%

limit 4.4km 5.2km 30km/h     # past the worksite
limit 2.8km 2.9km 40km/h up  # Up trains use the crossovers.
limit 6.9km 7km   40km/h up

train local   length=69m  speed=120km/h accel=0.7m/s2  brake=0.7m/s2  power=5.5kW/t
train express length=230m speed=200km/h accel=0.5m/s2  brake=0.6m/s2  power=7kW/t
train stone   length=520m speed=75km/h  accel=0.22m/s2 brake=0.35m/s2 power=1.2kW/t

turnaround 6min
changeover 45s
tolerance 10min
clear-by 10:00

# Four units work a local every 15 minutes.
service 2B01 down local 08:00 arrives=08:07 returns=2A02
service 2A02 up   local 08:20 arrives=08:27 returns=2B09
service 2B03 down local 08:15 arrives=08:22 returns=2A04
service 2A04 up   local 08:35 arrives=08:42 returns=2B11
service 2B05 down local 08:30 arrives=08:37 returns=2A06
service 2A06 up   local 08:50 arrives=08:57 returns=2B13
service 2B07 down local 08:45 arrives=08:52 returns=2A08
service 2A08 up   local 09:05 arrives=09:12 returns=2B15
service 2B09 down local 09:00 arrives=09:07 returns=2A10
service 2A10 up   local 09:20 arrives=09:27
service 2B11 down local 09:15 arrives=09:22 returns=2A12
service 2A12 up   local 09:35 arrives=09:42
service 2B13 down local 09:30 arrives=09:37 returns=2A14
service 2A14 up   local 09:50 arrives=09:57
service 2B15 down local 09:45 arrives=09:52 returns=2A16
service 2A16 up   local 10:05 arrives=10:12

# Two more work a half-hourly express.
service 1B51 down express 08:05 returns=1A52
service 1A52 up   express 08:26 returns=1B55
service 1B53 down express 08:35 returns=1A54
service 1A54 up   express 08:56 returns=1B57
service 1B55 down express 09:05 returns=1A56
service 1A56 up   express 09:26
service 1B57 down express 09:35 returns=1A58
service 1A58 up   express 09:56

service 6M70 down stone 08:22 late=12min returns=6M71
service 6M71 up   stone 09:40
