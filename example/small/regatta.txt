fleet Firefly
laps 1 windward leeward
finish line
boat 1101 Bath
boat 2202 Leeds
boat 3303 York
start 10:00:00
