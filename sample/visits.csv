cow,ended_at,grams,outcome
Clover,2027-01-01T05:41:00+01:00,8290,complete
Bella,2027-01-01T05:50:00+01:00,9830,complete
Daisy,2027-01-01T06:02:00+01:00,8120,complete
Daisy,2027-01-01T13:42:00+01:00,7530,complete
Bella,2027-01-01T13:43:00+01:00,9800,complete
Clover,2027-01-01T14:06:00+01:00,9150,complete
Bella,2027-01-01T22:13:00+01:00,10610,complete
Daisy,2027-01-01T22:14:00+01:00,8620,complete
Clover,2027-01-01T22:18:00+01:00,9000,complete
Daisy,2027-01-02T05:59:00+01:00,7820,complete
Bella,2027-01-02T06:12:00+01:00,9810,complete
Clover,2027-01-02T06:15:00+01:00,8870,complete
Bella,2027-01-02T13:35:00+01:00,9380,complete
Daisy,2027-01-02T13:56:00+01:00,7970,complete
Clover,2027-01-02T14:01:00+01:00,8550,complete
Daisy,2027-01-02T21:52:00+01:00,7940,complete
Clover,2027-01-02T21:59:00+01:00,8790,complete
Bella,2027-01-02T22:05:00+01:00,10520,complete
Daisy,2027-01-03T05:37:00+01:00,7690,complete
Bella,2027-01-03T05:49:00+01:00,9550,complete
Clover,2027-01-03T06:09:00+01:00,9010,complete
Bella,2027-01-03T13:30:00+01:00,2300,interrupted
Daisy,2027-01-03T13:39:00+01:00,7910,complete
Clover,2027-01-03T14:12:00+01:00,8760,complete
Bella,2027-01-03T14:20:00+01:00,8330,complete
Clover,2027-01-03T21:56:00+01:00,8570,complete
Daisy,2027-01-03T22:09:00+01:00,8340,complete
Bella,2027-01-03T22:10:00+01:00,9780,complete
Clover,2027-01-04T05:36:00+01:00,8550,complete
Daisy,2027-01-04T05:47:00+01:00,7780,complete
Bella,2027-01-04T06:15:00+01:00,10250,complete
Daisy,2027-01-04T13:03:00+01:00,2300,interrupted
Bella,2027-01-04T13:49:00+01:00,9510,complete
Daisy,2027-01-04T13:53:00+01:00,5840,complete
Clover,2027-01-04T14:13:00+01:00,9540,complete
Daisy,2027-01-04T21:44:00+01:00,7910,complete
Clover,2027-01-04T21:45:00+01:00,8350,complete
Bella,2027-01-04T22:08:00+01:00,10350,complete
Bella,2027-01-05T05:35:00+01:00,9380,complete
Clover,2027-01-05T05:55:00+01:00,9150,complete
Daisy,2027-01-05T05:56:00+01:00,8140,complete
Clover,2027-01-05T13:11:00+01:00,8020,complete
Daisy,2027-01-05T13:43:00+01:00,7910,complete
Bella,2027-01-05T14:39:00+01:00,11180,complete
Clover,2027-01-05T19:50:00+01:00,7360,complete
Daisy,2027-01-05T21:59:00+01:00,8230,complete
Bella,2027-01-06T00:48:00+01:00,12460,complete
Clover,2027-01-06T01:15:00+01:00,5660,complete
Bella,2027-01-06T08:24:00+01:00,9320,complete
Daisy,2027-01-06T09:08:00+01:00,6220,complete
Clover,2027-01-06T12:11:00+01:00,8670,complete
Bella,2027-01-06T14:52:00+01:00,8070,complete
Daisy,2027-01-06T22:13:00+01:00,7380,complete
Bella,2027-01-06T22:21:00+01:00,9510,complete
Clover,2027-01-06T22:42:00+01:00,8270,complete
Daisy,2027-01-07T05:41:00+01:00,6710,complete
Bella,2027-01-07T05:59:00+01:00,9620,complete
Clover,2027-01-07T07:15:00+01:00,9190,complete
Bella,2027-01-07T14:02:00+01:00,10020,complete
Daisy,2027-01-07T14:07:00+01:00,8360,complete
Clover,2027-01-07T14:40:00+01:00,8110,complete
Clover,2027-01-07T21:39:00+01:00,7650,complete
Bella,2027-01-07T22:11:00+01:00,10160,complete
Daisy,2027-01-07T22:15:00+01:00,8210,complete
Bella,2027-01-08T05:43:00+01:00,9560,complete
Clover,2027-01-08T05:44:00+01:00,8720,complete
Daisy,2027-01-08T05:50:00+01:00,7720,complete
Daisy,2027-01-08T10:12:00+01:00,1450,interrupted
