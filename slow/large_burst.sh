#!/bin/sh
# 400 ranks each send 16 MiB at once to a server with 1 GiB of memory. It needs 14 GB of disk.
# Usage: slow/large_burst.sh PROGRAM
set -e
program=$(realpath "$1")
script=$(realpath "$(dirname "$0")/../test/real_size.py")
folder=$(mktemp -d)
trap 'rm -rf "$folder"' EXIT
cd "$folder"
PROGRAM=$program PORT=${PORT:-18080} MEMORY=1G BURST_RANKS=400 BURST_MIB=16 "$script"
