pen,time,count
North,23:30,7
North,23:31,27
North,23:32,37
North,23:33,43
North,23:34,35
North,23:35,47
North,23:36,44
North,23:37,40
North,23:38,39
North,23:39,37
North,23:40,37
North,23:41,36
North,23:42,37
North,23:43,32
North,23:44,26
North,23:45,17
North,23:46,17
North,23:47,23
North,23:48,17
North,23:49,16
North,23:50,14
North,23:51,11
North,23:52,16
North,23:53,11
North,23:54,11
South,23:30,6
South,23:31,17
South,23:32,26
South,23:33,27
South,23:34,32
South,23:35,35
South,23:36,40
South,23:37,30
South,23:38,34
South,23:39,25
South,23:40,35
South,23:41,29
South,23:42,29
South,23:43,26
South,23:44,21
South,23:45,15
South,23:46,12
South,23:47,10
South,23:48,10
South,23:49,18
South,23:50,11
South,23:51,9
South,23:52,8
South,23:53,5
South,23:54,8
