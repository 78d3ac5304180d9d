#!/bin/sh
# Copies and moves a show with the built program, $PROGRAM. It runs in an empty folder.
set -eu

expect_incomplete() {
  code=0
  "$PROGRAM" "$@" >out 2>err </dev/null || code=$?
  test "$code" = 3
  test ! -s out
  grep -q incomplete err
}

"$PROGRAM" film init
"$PROGRAM" film add sh010
yes "adjust sh010 --slope 0.01" | head -n 100 | "$PROGRAM" film session >/dev/null

cp -R film review
dd if=film/grades.0 of=review/grades.0 bs=8192 count=1 2>/dev/null
expect_incomplete review show sh010
expect_incomplete review adjust sh010 --slope 0.01
expect_incomplete review init
expect_incomplete review session
cp film/* review
"$PROGRAM" review show sh010 | grep -q "^sh010 v101 "

# A session's extent goes with its show, and not to another that has taken the folder's name. The
# session says that its show was replaced.
mkfifo lines receipts
"$PROGRAM" film session <lines >receipts 2>err &
exec 3>lines 4<receipts
echo "add sh030" >&3
read -r _ <&4
mv film moved
mv review film
exec 3>&-
code=0
wait $! || code=$?
test "$code" = 3
grep -q replaced err
"$PROGRAM" film list >/dev/null
grep -q '"records":103,' moved/extent.grades
