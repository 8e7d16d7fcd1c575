10:25:10 windward 3587 3412
10:25:31 windward 2950

10:35:02 windward 3412
10:35:14 windward 87
10:35:21 windward 087
10:35:40 windward 2950
10:35:44 windward 2950
10:36:05 windward 3766
10:38:31 leeward 3412
10:38:49 leeward 3587
10:39:02 leeward 4087
10:39:12 windward 1204
10:39:30 windward 3412
10:39:48 windward 551
10:39:55 leeward 3?66
10:42:08 leeward 204
10:42:36 leeward 3412
10:43:40 windward 3412
10:44:01 windward 3587
10:44:25 windward 4078
10:45:05 windward 2950
10:46:01 windward 3766
10:46:25 windward 181204
10:47:04 windward 3412
10:47:12 leeward 3412
10:47:38 leeward 3587
10:48:09 leeward 4087
10:48:51 leeward 9250
10:49:24 leeward 1204
10:49:58 leeward 6637
10:50:09 leeward 3412
