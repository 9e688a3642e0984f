#!/bin/sh
# Checks that filling a sheet with a small page is right and quick, in the optimized build.
set -e

stet build checks/tints.stet -o tmp/tints
tmp/tints

stet build checks/patterns.stet -o tmp/patterns
tmp/patterns
