#!/bin/sh
# Builds the library for C, and runs the C programs. It runs in the package's folder.
set -e

stet build --lib c poller.stet -o dist/c

compile() {
  cc -O2 -Wall -Wextra -Werror -iquote dist/c "$1" dist/c/poller_rt.c dist/c/libpoller.a \
    -pthread -o "dist/$(basename "$1" .c)"
}

compile hosts/c/gateway.c
dist/gateway > dist/gateway.txt
diff hosts/c/gateway.expected dist/gateway.txt

compile hosts/c/checks.c
dist/checks

compile hosts/c/searches.c
dist/searches

# README.md's program runs as shown, and with its other two pieces of code put where it says.
readme_code() {
  awk -v wanted="$1" '/^```$/ { inside = 0 } inside; /^```c$/ { inside = ++count == wanted }' README.md
}

readme_code 1 > dist/example.c
compile dist/example.c
output=$(dist/example)
test "$output" = "42, 1000000 us old"

{
  sed '/poller_drop_Device/,$d' dist/example.c
  readme_code 2
  readme_code 3
  sed -n '/poller_drop_Device/,$p' dist/example.c
} > dist/longer_example.c
compile dist/longer_example.c
output=$(dist/longer_example)
test "$output" = "42, 1000000 us old
it has come"
