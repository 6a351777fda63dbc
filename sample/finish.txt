101
301
201
401
202
102
501
203
302
103
204
402
104
303
105
106
304
205
206
403
107
305
108
207
404
