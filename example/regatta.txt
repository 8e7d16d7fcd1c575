# Two fleets share the course, and both have a boat numbered 3412.
fleet Firefly
  laps 2 windward leeward
  finish line
  boat 3412 Cambridge
  boat 3587 Durham
  boat 4087 Exeter
  boat 2950 Bristol
  boat 3766 Strathclyde
  start 10:20:00 abandoned
  start 10:30:00

fleet Laser
  laps 3 windward leeward
  finish line
  boat 3412 Southampton
  boat 181204 Plymouth
  boat 204551 Oxford
  start 10:35:00 shortened 2
  retired 204551
