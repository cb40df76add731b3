cow,ended_at,grams,outcome
Bella,2027-01-01T06:00:00+01:00,12000,complete
Clover,2027-01-01T06:00:00+01:00,12000,complete
Bella,2027-01-01T18:00:00+01:00,12000,complete
Clover,2027-01-01T18:00:00+01:00,12000,complete
Bella,2027-01-02T06:00:00+01:00,12000,complete
Clover,2027-01-02T06:00:00+01:00,12000,complete
Bella,2027-01-02T18:00:00+01:00,12000,complete
Clover,2027-01-02T18:00:00+01:00,12000,complete
Bella,2027-01-03T06:00:00+01:00,12000,complete
Clover,2027-01-03T06:00:00+01:00,12000,complete
Bella,2027-01-03T18:00:00+01:00,12000,complete
Clover,2027-01-03T18:00:00+01:00,12000,complete
Bella,2027-01-04T06:00:00+01:00,12000,complete
Clover,2027-01-04T06:00:00+01:00,12000,complete
Bella,2027-01-04T18:00:00+01:00,12000,complete
Clover,2027-01-04T18:00:00+01:00,12000,complete
Bella,2027-01-09T18:00:00+01:00,12000,complete
Clover,2027-01-09T18:00:00+01:00,12000,complete
Bella,2027-01-10T06:00:00+01:00,12000,complete
Clover,2027-01-10T06:00:00+01:00,6000,complete
Bella,2027-01-10T18:00:00+01:00,12000,complete
Clover,2027-01-10T18:00:00+01:00,6000,complete
Bella,2027-01-11T06:00:00+01:00,12000,complete
Clover,2027-01-11T06:00:00+01:00,6000,complete
