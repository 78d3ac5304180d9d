#!/bin/sh
# Replays the kept shows with the built program, $PROGRAM, whose arithmetic is optimized as the
# tests' isn't. It runs in an empty folder.
set -eu

check() {
  cp -R "$(dirname "$0")/kept/$1" "$1"
  test "$("$PROGRAM" "$1" digest)" = "$2"
  test "$(echo digest | "$PROGRAM" "$1" session)" = "$2"
}

check closed 4dc04f76b0350de3972ea1f86a98182010b70b8a52b0f60c8c4f3542c2301fcc
check crashed cc130735710f5aabc5dfc009b3bde0f908fc1b5f4b614f30ef103087af54bf3a
check imported 3c974c81c948551d8cc817e87caf4a2b94213ddac7cb73215f04f80e343922fc
check inserted f9eec801e38eb1d2a776536ca7ddd3351f1d7a0a0a8e078783a516dfbcfa448b
