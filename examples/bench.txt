run 7 channels 2 settling 2
[200mV,3]410 [20V,-2]505
395 499
402 498
1250 501
2047 497
[2V,-1]1900 500
720 502
480 [20V,1]504
655 499
512 503
