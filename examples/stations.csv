station,x,y,z
17,3922604.5521,298873.0164,5003637.2310
