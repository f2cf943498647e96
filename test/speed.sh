#!/bin/sh
# Checks that keying keeps its vector code, without which a frame is too slow for live video. Nothing
# is timed, so a busy machine gets the same answer. It runs in the package's folder.
set -eu

out=dist/speed
mkdir -p $out

# The compiler says why a `simd` function's loop stayed scalar.
stet build --lib c greenscreen.stet -o $out -v > $out/build.txt 2>&1 || { cat $out/build.txt; exit 1; }
if grep -E '^(not vectorized|one item at a time)' $out/build.txt; then exit 1; fi

# It says nothing of a loop in any other function, or of slow vector code, so count what's run too.
if ! command -v valgrind > /dev/null || ! grep -qsw avx2 /proc/cpuinfo; then
  echo "Counting instructions needs valgrind and AVX2." > "${SKIP_FILE:-/dev/stderr}"
  exit 0
fi

c++ -std=c++20 -O2 -Wall -Wextra -Werror -I$out hosts/cpp/speed.cpp $out/libgreenscreen.a -pthread \
  -o $out/speed

# Its arguments are a number of swatches, the most instructions that a pixel may take, and the width
# of a window, if there is one.
count() {
  if [ $# -eq 3 ]; then call=key_frame_in_window; else call=key_frame_with_swatches; fi
  pixels=$(valgrind -q --tool=callgrind --toggle-collect="*Keyer_$call" \
    --callgrind-out-file=$out/counts.txt $out/speed "$1" ${3:-})
  per_pixel=$(($(sed -n 's/^totals: //p' $out/counts.txt) / pixels))
  echo "With $1 swatches${3:+ and a window $3 wide}, a frame took $per_pixel instructions a pixel, and may take $2."
  test "$per_pixel" -gt 0  # A 0 means that the call wasn't found.
  test "$per_pixel" -le "$2"
}

# Vector code takes about 15, and scalar code over 100.
count 0 24

# This takes about 27, which is 9 ms for 1080p. At 60 frames a second, a frame has 16.7 ms.
count 2 36

# A window has the same budget. This one cuts off a pixel at each side, so its rows end between vectors.
count 2 36 1918

# Nearly all of this frame is cleared, which takes about 3.
count 2 5 1
