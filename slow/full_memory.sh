#!/bin/sh
# Runs test/full_memory.py with a limit of 512 MiB, in a temporary folder. Set PROGRAM to the built
# server's full path, and PORT to the first of a few free ports.
set -e
script="$(cd "$(dirname "$0")/../test" && pwd)/full_memory.py"
folder="$(mktemp -d)"
trap 'rm -r "$folder"' EXIT
cd "$folder"
MEMORY_MIB=512 "$script"
