time,station,satellite,signal,range,phase,strength
2027-01-07T08:00:00.000Z,17,3,1,21034567.733,110537399.386,48
2027-01-07T08:00:00.000Z,17,3,2,21034568.343,86133041.221,44
2027-01-07T08:00:00.000Z,17,3,5,21034570.173,82544171.474,48
2027-01-07T08:00:00.000Z,17,11,1,23411871.512,123030215.051,42
2027-01-07T08:00:00.000Z,17,11,2,23411872.122,95867702.806,38
2027-01-07T08:00:00.000Z,17,24,1,20398113.060,107192807.509,50
2027-01-07T08:00:00.000Z,17,24,2,20398113.670,83526865.725,46
2027-01-07T08:00:00.000Z,17,24,5,20398115.500,80046586.630,50
2027-01-07T08:00:01.000Z,17,3,1,21034255.316,110535757.623,48
2027-01-07T08:00:01.000Z,17,3,2,21034255.926,86131761.926,44
2027-01-07T08:00:01.000Z,17,3,5,21034257.756,82542945.482,48
2027-01-07T08:00:01.000Z,17,11,1,23412412.598,123033058.477,42
2027-01-07T08:00:01.000Z,17,11,2,23412413.208,95869918.462,38
2027-01-07T08:00:01.000Z,17,24,1,20398200.793,107193268.549,50
2027-01-07T08:00:01.000Z,17,24,2,20398201.403,83527224.977,46
2027-01-07T08:00:01.000Z,17,24,5,20398203.233,80046930.913,50
2027-01-07T08:00:02.000Z,17,3,1,21033942.899,110534115.861,48
2027-01-07T08:00:02.000Z,17,3,2,21033943.509,86130482.631,44
2027-01-07T08:00:02.000Z,17,3,5,21033945.339,82541719.491,48
2027-01-07T08:00:02.000Z,17,11,1,23412953.684,123035901.903,42
2027-01-07T08:00:02.000Z,17,11,2,23412954.294,95872134.119,38
2027-01-07T08:00:02.000Z,17,24,1,20398288.526,107193729.589,50
2027-01-07T08:00:02.000Z,17,24,2,20398289.136,83527584.229,46
2027-01-07T08:00:02.000Z,17,24,5,20398290.966,80047275.196,50
2027-01-07T08:00:03.000Z,17,3,1,21033630.482,110532474.099,48
2027-01-07T08:00:03.000Z,17,3,2,21033631.092,86129203.335,44
2027-01-07T08:00:03.000Z,17,3,5,21033632.922,82540493.500,48
2027-01-07T08:00:03.000Z,17,11,1,23413494.770,123038745.329,42
2027-01-07T08:00:03.000Z,17,11,2,23413495.380,95874349.776,38
2027-01-07T08:00:03.000Z,17,24,1,20398376.259,107194190.629,50
2027-01-07T08:00:03.000Z,17,24,2,20398376.869,83527943.481,46
2027-01-07T08:00:03.000Z,17,24,5,20398378.699,80047619.479,50
2027-01-07T08:00:04.000Z,17,3,1,21033318.065,110530832.336,48
2027-01-07T08:00:04.000Z,17,3,2,21033318.675,86127924.040,44
2027-01-07T08:00:04.000Z,17,3,5,21033320.505,82539267.508,48
2027-01-07T08:00:04.000Z,17,11,1,23414035.856,123041588.755,42
2027-01-07T08:00:04.000Z,17,11,2,23414036.466,95876565.433,38
2027-01-07T08:00:04.000Z,17,24,1,20398463.992,107194651.669,50
2027-01-07T08:00:04.000Z,17,24,2,20398464.602,83528302.733,46
2027-01-07T08:00:04.000Z,17,24,5,20398466.432,80047963.762,50
2027-01-07T08:00:04.000Z,17,40,1,25727839.112,135200706.920,37
2027-01-07T08:00:04.000Z,17,40,5,25727841.552,100961576.455,37
2027-01-07T08:00:05.000Z,17,3,1,21033005.648,110529190.574,48
2027-01-07T08:00:05.000Z,17,3,2,21033006.258,86126644.744,44
2027-01-07T08:00:05.000Z,17,3,5,21033008.088,82538041.517,48
2027-01-07T08:00:05.000Z,17,11,1,23414576.942,123044432.181,42
2027-01-07T08:00:05.000Z,17,11,2,23414577.552,95878781.089,38
2027-01-07T08:00:05.000Z,17,24,1,20398551.725,107195112.709,50
2027-01-07T08:00:05.000Z,17,24,2,20398552.335,83528661.985,46
2027-01-07T08:00:05.000Z,17,24,5,20398554.165,80048308.046,50
2027-01-07T08:00:05.000Z,17,40,1,25727183.908,135197263.800,37
2027-01-07T08:00:05.000Z,17,40,5,25727186.348,100959005.294,37
