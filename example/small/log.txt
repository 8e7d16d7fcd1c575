10:05:00 windward 1101
10:05:20 windward 202
10:05:40 windward 3303
10:09:00 leeward 1101
10:10:00 leeward 3303
10:11:00 line 1101
10:11:40 line 2202
10:12:20 line 3308
