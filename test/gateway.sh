#!/bin/sh
# Runs the gateway's traffic through an optimized build. The totals cover every choice, cost and
# chunk, so tuning mustn't change them.
set -e
mkdir -p tmp
stet build bench/gateway.stet -o tmp/gateway
{
  tmp/gateway 1 late
  tmp/gateway 200000 early
  tmp/gateway 2000000 late
} > tmp/gateway.txt

diff - tmp/gateway.txt <<END
Totals { fused: 0, copied: 1, if_fused: 16128, if_copied: 0, retained: 540672, parts_read: 65, checksum: 329 }
Usage { live_bytes: 0, spare_bytes: 556800, chunks_taken: 134, chunks_returned: 134 }
Totals { fused: 119219, copied: 240979, if_fused: 2963505730, if_copied: 595803906, retained: 886411543, parts_read: 11473346, checksum: 3376098732 }
Usage { live_bytes: 0, spare_bytes: 4194304, chunks_taken: 962447, chunks_returned: 962447 }
Totals { fused: 1069685, copied: 2531449, if_fused: 29760522633, if_copied: 5937164699, retained: 8755500986, parts_read: 114954053, checksum: 33815520099 }
Usage { live_bytes: 0, spare_bytes: 4194304, chunks_taken: 9629039, chunks_returned: 9629039 }
END
