pen,bus,arrived,loading,departed,boarded
North,N1,23:31:00,23:31:12,23:32:43,67
North,N2,23:34:20,23:34:35,23:35:45,70
North,N3,23:38:00,23:38:10,23:39:20,70
North,N4,23:49:40,23:49:49,23:50:59,70
North,N5,23:53:40,23:53:48,23:54:58,70
North,N6,23:55:10,23:55:27,23:56:37,70
North,N7,23:56:42,23:57:00,23:58:10,70
North,N8,23:58:22,23:58:29,23:59:39,70
North,N9,00:00:12,00:00:18,00:01:28,70
North,N10,00:02:12,00:02:27,00:03:37,70
North,N11,00:05:32,00:05:43,00:07:14,45
South,S1,23:31:00,23:31:31,23:34:19,70
South,S2,23:34:23,23:34:55,23:37:43,70
South,S3,23:37:53,23:38:19,23:41:07,70
South,S4,23:41:22,23:42:01,23:44:49,70
South,S5,23:44:57,23:45:30,23:48:18,70
South,S6,23:48:31,23:49:09,23:51:57,70
South,S7,23:52:09,23:52:38,23:55:26,70
South,S8,23:55:31,23:55:59,23:58:47,70
South,S9,23:58:51,23:59:31,00:01:02,7
