#!/bin/sh
# Runs test/full_size.py on a file of 16 GiB with 100 retiring layouts, in a temporary folder with that
# much room. Set PROGRAM to the built server's full path, and PORT to a free port.
set -e
script="$(cd "$(dirname "$0")/../test" && pwd)/full_size.py"
folder="$(mktemp -d)"
trap 'rm -r "$folder"' EXIT
cd "$folder"
FILE_BYTES=17179869184 RETIRING=100 "$script"
