#!/bin/sh
# Sends 64 MB through an optimized build, which fails if any of it doesn't arrive as sent.
set -e
stet build bench/main.stet -o tmp/bench
timeout 120 tmp/bench
