#!/bin/sh
# Runs the optimized vector code on large pages. The benchmark fails if it finds a wrong dot.
set -e

stet build bench/main.stet -o tmp/bench
tmp/bench 39733 56173  # A0 at 1200 dpi
tmp/bench 3 1000003
tmp/bench 1000003 3

stet build checks/press_sheet.stet -o tmp/press_sheet
tmp/press_sheet

stet build checks/cards.stet -o tmp/cards
tmp/cards
