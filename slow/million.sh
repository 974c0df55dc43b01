#!/bin/sh
# Runs test/waits.py with a million cars, which takes a few minutes. Usage: slow/million.sh PROGRAM
set -eu

script=$(realpath "$(dirname "$0")/../test/waits.py")
PROGRAM=$(realpath "$1")
export PROGRAM
folder=$(mktemp -d)
trap 'rm -rf "$folder"' EXIT
cd "$folder"
"$script" 1000000
