#!/bin/sh
# Tests run vector code a lane at a time and on one thread, so this runs the real instructions, with
# AVX-512 and without. The answers are those of the package before it had any vector code, given
# the same words.
set -e
mkdir -p tmp
cat > tmp/load.expected <<'END'
88802815 bytes of line, whose CRC is f99227c0
clean: Tally { frames: 500000, bytes: 55008068, dropped: 0, faults: 0, last_fault: 0 }
worn: Tally { frames: 437719, bytes: 46828451, dropped: 67230, faults: 371377, last_fault: 710418717 }
weakest level: 0.6264571074920742
END

for option in "" --no-avx512; do
  stet build bench/load.stet $option -o tmp/load
  timeout 120 tmp/load > tmp/load.answers
  diff tmp/load.expected tmp/load.answers
done
