#!/bin/sh
# Builds the library for C++, and runs the C++ tests, the demo and README.md's example. It runs in the
# package's folder.
set -eu

stet build --lib c greenscreen.stet -o dist/c

# Its arguments are a program's name, and an object to link with it, if there is one.
compile() {
  c++ -std=c++20 -O2 -Wall -Wextra -Werror -Idist/c "hosts/cpp/$1.cpp" ${2:-} dist/c/libgreenscreen.a \
    -pthread -o "dist/$1"
}

# This lets the tests give the library an allocator, which counts its blocks.
cc -O2 -c dist/c/greenscreen_rt.c -o dist/greenscreen_rt.o
compile tests dist/greenscreen_rt.o
dist/tests

compile studio
dist/studio dist/studio.ppm > dist/studio.txt
grep -qx 'Too similar: 376 by 416 at (1520, 344)' dist/studio.txt  # The unprotected green shirt.
grep -qx 'Too similar: 376 by 416 at (80, 344)' dist/studio.txt  # The mint shirt that has no swatch.

# README.md shows the example as it is, and what it prints. The argument is a code block's language.
readme_block() { awk -v start="\`\`\`$1" '/^```/ { is_inside = ($0 == start); next } is_inside' README.md; }
readme_block cpp | diff - hosts/cpp/example.cpp
compile example
dist/example > dist/example.txt
readme_block text | diff - dist/example.txt
