from Ash
to Bay

section A 2km 100km/h
section S 3km 80km/h shared  # Only one track is open here.
section B 2km 100km/h

train local length=69m  speed=120km/h accel=0.7m/s2  brake=0.7m/s2
train stone length=520m speed=75km/h  accel=0.22m/s2 brake=0.35m/s2

service D1 down stone 08:00
service U1 up   local 08:02 returns=D3
service D2 down local 08:04
service U2 up   local 08:08
service D3 down local 08:15

tolerance 2min
