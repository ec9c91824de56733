#!/bin/sh
# Runs timing/main.stet as a user would build it. A .stet script here wouldn't be optimized.
set -e
stet build timing/main.stet -o tmp/timing
tmp/timing
