#!/bin/sh
# Builds the library for C++, and runs the C++ callers. It runs in the package's folder.
set -eu

out=dist/test
stet build --lib c shade.stet -o $out
for part in rt try; do cc -O2 -c $out/shade_$part.c -o $out/$part.o; done

cxx() { c++ -std=c++20 -O2 -Wall -Wextra -Werror -iquote $out "$@"; }

# Takes a program's name, and then its sources or objects.
build() {
  name=$1
  shift
  cxx "$@" $out/rt.o $out/try.o $out/libshade.a -pthread -o "$out/$name"
}

# The tests have a file for each subject, and those are compiled side by side.
objects= compilers=
for source in hosts/cpp/tests/*.cpp; do
  object=$out/tests_$(basename "$source" .cpp).o
  cxx -c "$source" -o "$object" &
  objects="$objects $object" compilers="$compilers $!"
done
for compiler in $compilers; do wait "$compiler"; done
build tests $objects
$out/tests

# README.md's example prints what that page says it does.
first_block() {
  awk -v language="$1" 'is_in && /^```/ { exit } is_in; $0 == "```" language { is_in = 1 }' README.md
}
first_block cpp > $out/bench.cpp
first_block text > $out/bench.txt
build bench -iquote hosts/cpp $out/bench.cpp
$out/bench | diff $out/bench.txt -

# The demo's first bench starts out sunny, and ends up with under half of the day's ten hours.
build square hosts/cpp/square.cpp
$out/square > $out/square.txt
awk '/^Year/ { is_midsummer = /midsummer/ }
  is_midsummer && /bench by a lime/ { hours[++n] = $NF }
  END { exit !(n == 3 && hours[1] > 7 && hours[3] < 5) }' $out/square.txt

# By date, that bench starts out with the most sun in June. Once its lime has grown, it has more
# in March, before the leaves come. The building to the south takes most of December's.
awk '/^Year/ { is_by_date = /sunrise to sunset/ }
  is_by_date && /bench by a lime/ { march[++n] = $5; june[n] = $6; december[n] = $7 }
  END { exit !(n == 3 && june[1] > march[1] && march[3] > june[3] && december[3] < march[3]) }' \
  $out/square.txt

build park hosts/cpp/park.cpp
$out/park
