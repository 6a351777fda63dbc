101,17:02.3
301,17:13.0
201,17:24.7
401
202,17:46.1
102,17:57.8
501,18:08.5
203,18:19.2
302,18:30.9
103,18:41.6
204,18:52.3
402,19:03.0
104,19:14.7
303,19:25.4
105,19:36.1
106,19:47.8
304,19:58.5
205,20:09.2
206,20:20.9
403,20:31.6
107,20:42.3
305,20:53.0
108,21:04.7
207,21:15.4
404,21:26.1
