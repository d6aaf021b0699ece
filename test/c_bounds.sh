#!/bin/sh
# Checks that the C module stays inside its buffers.
set -eu
here="$(dirname "$0")"

cc -I"$here/../c" -o c_bounds "$here/c_bounds.c" "$here/../c/defect_map.c"
./c_bounds
