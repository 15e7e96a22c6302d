#!/bin/sh
# Builds the library for C, and runs the C programs. It runs in the package's folder.
set -e

stet build --lib c poller.stet -o dist/c

compile() {
  cc -O2 -Wall -Wextra -Werror -iquote dist/c "hosts/c/$1.c" dist/c/poller_rt.c dist/c/libpoller.a \
    -pthread -o "dist/$1"
}

compile gateway
dist/gateway > dist/gateway.txt
diff hosts/c/gateway.expected dist/gateway.txt

compile checks
dist/checks

compile searches
dist/searches
