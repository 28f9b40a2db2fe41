#!/bin/sh
# Runs a fleet's whole day through the built program: 20 bikes, for 8 hours, at 400 Hz. That's 230
# million readings, in a gigabyte that's piped and never stored.
set -eu

cat > routes <<END
route,segment,meters,seconds
rough,street 4999,100,24
gentle,street 0,100,24
gentle,bridge,0,30
END

# Every reading on street n is 100 + n % 400 from 1 g.
awk 'BEGIN {
  for (swing = 100; swing < 500; swing++) {
    for (i = 0; i < 200; i++) burst[swing] = burst[swing] " " (1000 + swing) " " (1000 - swing)
  }
  print "bike,load_kg,segment,speed_kmh,rate_hz,readings_mg"
  for (bike = 0; bike < 20; bike++) {
    for (second = 0; second < 8 * 3600; second++) {
      street = (250 * bike + int(second / 24)) % 5000
      print "bike " bike ",30,street " street ",15,400," burst[100 + street % 400]
    }
  }
}' | "$PROGRAM" route - --routes routes --within 1m --csv > out

diff - out <<END
route,seconds,meters,unmeasured_m,dose,verdict
rough,24,100,0,662,on time
gentle,54,100,0,221,recommended
END
