#!/bin/sh
# Tests the output and exit codes of the built program, $PROGRAM. It runs in an empty folder.
set -eu

expect_exit() {
  expected_code=$1
  shift
  code=0
  "$@" > out 2> err || code=$?
  if [ "$code" != "$expected_code" ]; then
    echo "$*: expected exit code $expected_code, but got $code: $(cat err)"
    exit 1
  fi
}

# The cells 1, NaN and 4 make a level of 1 and 4, and then one of 2.5 that covers two cells.
printf 'NDR1\3\0\0\0\1\0\0\0''\0\74\0\176\0\104' > raster
{
  printf 'NDP1\3\0\0\0\1\0\0\0'
  printf '\2\0\0\0\1\0\0\0\1\0\0\0''\0\74\0\104''\1\1'
  printf '\1\0\0\0\1\0\0\0\1\0\0\0''\0\101''\2'
} > expected
expect_exit 0 "$PROGRAM" build raster pyramid
cmp expected pyramid

ln -s raster link
expect_exit 2 "$PROGRAM" build raster link
expect_exit 1 "$PROGRAM" build missing pyramid
expect_exit 1 "$PROGRAM" build raster missing/pyramid
mkfifo pipe
expect_exit 1 "$PROGRAM" build pipe pyramid
cmp expected pyramid

# An output that's a link is followed, and the file that's replaced keeps its mode.
mkdir folder
head -c 12 expected > folder/target
chmod 640 folder/target
ln -s folder/target alias
expect_exit 0 "$PROGRAM" build raster alias
test -L alias
cmp expected folder/target
ls -l folder/target | grep -q '^-rw-r-----'
test "$(ls -A folder)" = target

# What a link leads to is judged too, and the refusal names the link.
echo notes > folder/target
expect_exit 2 "$PROGRAM" build raster ./alias
test "$(cat err)" = "pyramid: ./alias isn't a pyramid, so it won't be replaced"
test ! -s out
test "$(cat folder/target)" = notes
test "$(ls -A folder)" = target

: > folder/target
expect_exit 0 "$PROGRAM" build raster alias
cmp expected folder/target

for output in pipe /dev/null; do
  expect_exit 1 "$PROGRAM" build raster "$output"
  grep -q "^pyramid: $output: it's a pipe, a socket or a device" err
done

mkdir folder/inner
expect_exit 1 "$PROGRAM" build raster folder/inner
grep -q "^pyramid: folder/inner: it's a folder$" err

expect_exit 0 "$PROGRAM" --help
grep -q usage out
