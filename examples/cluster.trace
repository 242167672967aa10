# An hour of three containers.
#   web    uses a little of its memory all the time, and some more every 6 minutes
#   cache  sweeps through a third of its memory every 12 minutes, and reads a stray page now and then
#   batch  starts late, goes quiet, and then reads half of its memory at once
0 start web 262144
0 start cache 786432
5 touch web 0-32767 32768-65535
30 touch cache 0-43689
125 touch web 0-32767
150 touch cache 43690-87379 309973
245 touch web 0-32767
270 touch cache 87380-131069
365 touch web 0-32767 32768-65535
390 touch cache 131070-174759 329919
485 touch web 0-32767
510 touch cache 174760-218449
600 start batch 524288
605 touch web 0-32767
630 touch cache 218450-262139 349865
725 touch web 0-32767 32768-65535
750 touch cache 0-43689
845 touch web 0-32767
870 touch cache 43690-87379 369811
965 touch web 0-32767
990 touch cache 87380-131069
1085 touch web 0-32767 32768-65535
1110 touch cache 131070-174759 389757
1205 touch web 0-32767
1230 touch cache 174760-218449
1325 touch web 0-32767
1350 touch cache 218450-262139 409703
1445 touch web 0-32767 32768-65535
1470 touch cache 0-43689
1565 touch web 0-32767
1590 touch cache 43690-87379 429649
1685 touch web 0-32767
1710 touch cache 87380-131069
1805 touch web 0-32767 32768-65535
1830 touch cache 131070-174759 449595
1925 touch web 0-32767
1950 touch cache 174760-218449
2045 touch web 0-32767
2070 touch cache 218450-262139 469541
2165 touch web 0-32767 32768-65535
2190 touch cache 0-43689
2285 touch web 0-32767
2310 touch cache 43690-87379 489487
2405 touch web 0-32767
2430 touch cache 87380-131069
2525 touch web 0-32767 32768-65535
2550 touch cache 131070-174759 509433
2645 touch web 0-32767
2670 touch cache 174760-218449
2765 touch web 0-32767
2790 touch cache 218450-262139 529379
2885 touch web 0-32767 32768-65535
2910 touch cache 0-43689
3005 touch web 0-32767
3030 touch cache 43690-87379 549325
3125 touch web 0-32767
3150 touch cache 87380-131069
3245 touch web 0-32767 32768-65535
3270 touch cache 131070-174759 569271
3300 touch batch 0-262143
3365 touch web 0-32767
3390 touch cache 174760-218449
3485 touch web 0-32767
3510 touch cache 218450-262139 589217
3600 stop batch
