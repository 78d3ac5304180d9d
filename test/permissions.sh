#!/bin/sh
# Checks who may read a show that the built program, $PROGRAM, makes. It runs in an empty folder.
set -eu

"$PROGRAM" film init
"$PROGRAM" film add sh010

# Whoever may read the log may read the extent, and nobody else.
ls -l film/extent.grades | grep -q "^-rw-------"
chmod 640 film/grades.0 film/grades.1
(umask 077 && "$PROGRAM" film add sh020)
ls -l film/extent.grades | grep -q "^-rw-r-----"

# A log file that's replaced is private, until README.md's command lets the group in again.
rm film/grades.1
"$PROGRAM" film session </dev/null
ls -l film/grades.1 | grep -q "^-rw-------"
chmod -R g+rX film
ls -l film/grades.1 | grep -q "^-rw-r-----"
