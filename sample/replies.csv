round,id,reply,courses
1,1005,accept,LAW
1,1004,request,AGR ECO
2,1001,decline,MED
2,1007,withdraw,
