#!/bin/sh
# Tests run vector code a lane at a time and on one thread, so this runs the real instructions, with
# AVX-512 and without. The answers are those of the package before it had any vector code.
set -e
mkdir -p tmp
cat > tmp/load.expected <<'END'
88802815 bytes of line, whose CRC is a1d4a850
clean: Tally { frames: 500000, bytes: 55008068, dropped: 0, faults: 0, last_fault: 0 }
worn: Tally { frames: 437717, bytes: 46828416, dropped: 67431, faults: 368052, last_fault: 710418717 }
weakest level: 0.6264563011108033
END

for option in "" --no-avx512; do
  stet build bench/load.stet $option -o tmp/load
  timeout 120 tmp/load > tmp/load.answers
  diff tmp/load.expected tmp/load.answers
done
