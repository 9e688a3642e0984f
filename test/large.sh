#!/bin/sh
# Checks the optimized vector code on large pages and sheets.
set -e

stet build checks/large_pages.stet -o tmp/large_pages
tmp/large_pages

stet build checks/press_sheet.stet -o tmp/press_sheet
tmp/press_sheet

stet build checks/cards.stet -o tmp/cards
tmp/cards
