10:48:45 line 3412
10:49:22 line 87
10:49:37 line 87
10:50:30 line 2950
10:50:42 line 181204
10:51:33 line 3412
