#!/bin/sh
# Gives both ends 16 MB of noise, and then a million orders with a limit and without, in an
# optimized build. Last, a million orders of many services wait on the limit at once.
set -e
stet build bench/orders.stet -o tmp/orders
timeout 30 tmp/orders
