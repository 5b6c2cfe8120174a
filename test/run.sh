#!/bin/sh
# Runs the built program, $PROGRAM, on real files. It starts in an empty folder.
set -eu

tab=$(printf '\t')

"$PROGRAM" words init
printf 'chat\ttʃ æ t\ntat\tt æ t\n' | "$PROGRAM" words load -
test "$("$PROGRAM" words search --sounds 't *' | grep -v '^#')" = "tat${tab}t æ t"

# An argument that isn't UTF-8 is refused, and not stored in an escaped form.
code=0
"$PROGRAM" words add "$(printf 'caf\351')" k a f e 2> err || code=$?
test "$code" = 1
grep -q "isn't UTF-8" err

# Output that can't be written ends a command with 3.
code=0
"$PROGRAM" words add cat k æ t > /dev/full 2> err || code=$?
test "$code" = 3

# Each file keeps the permissions that it was given, whether they're private or shared.
umask 022
for mode in 600 664; do
  "$PROGRAM" "mode$mode" init
  chmod "$mode" "mode$mode"/*
  for command in 'add cat k' compact 'add dog d'; do
    "$PROGRAM" "mode$mode" $command
    test -z "$(find "mode$mode" -type f ! -perm "$mode")"
  done
done

# A copy that's made of hard links goes its own way.
"$PROGRAM" original init
"$PROGRAM" original add cat K AE T
cp -al original trial
"$PROGRAM" original add dog D AO G
"$PROGRAM" trial add emu IY M Y UW
test "$("$PROGRAM" original search | grep -v '^#' | cut -f 1 | paste -s -)" = "cat${tab}dog"
test "$("$PROGRAM" trial search | grep -v '^#' | cut -f 1 | paste -s -)" = "cat${tab}emu"
