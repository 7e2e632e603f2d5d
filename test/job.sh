#!/bin/sh
# Runs the researcher's job at full size, where values are carried on several cores. The checksums
# are those that the package gave before it was tuned.
set -e
mkdir -p tmp
stet build bench/job/main.stet -o tmp/job-test >/dev/null
tmp/job-test 1 >tmp/job-test.out
diff - tmp/job-test.out <<END
modes 10000000 186445540.25 160406708.5 250000 3524790812 5362550923.755732 12100000 68301037617.15187 8100000 49980371395.09722
couplings 13768300 35993894 27527834.5 250034 653781278 1640736707.6176472 16408925 20921162470.070187 11479131 16449007601.714554
band 9999994 1057418870210.75 468083511707.25 250001 20002952819520 35007918688956.68 11999991 449778993566277.25 7999996 356544648931757.2
END
