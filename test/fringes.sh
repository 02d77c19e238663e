#!/bin/sh
set -e
# Runs the examples in the accountant's Python function.
python3 -B -m doctest "$(dirname "$0")/../accountant/fringes.py"
