#!/bin/sh
# Checks the modes that the built program, $PROGRAM, gives its parts on a real disk.
set -eu
umask 022

# Takes the modes of the folder and of its two parts, and then removes them.
expect_modes() {
  modes=$(stat -c %a parts parts/* | tr '\n' ' ')
  if [ "$modes" != "$1 $2 $2 " ]; then
    echo "a dump with $(stat -c %a dump): expected $1 and $2, but got $modes"
    exit 1
  fi
  rm -r parts
}

named() { "$PROGRAM" dump parts --size 1; }
redirected() { "$PROGRAM" - parts --size 1 < dump; }

printf 'a;\nb;\n' > dump
for split in named redirected; do
  for mode in 600 640 400; do
    chmod $mode dump
    $split
    expect_modes 700 600
    mkdir -m 750 parts
    $split
    expect_modes 750 600
  done

  chmod 644 dump
  $split
  expect_modes 755 644
done

# A pipe's own mode is 600, but its parts follow the umask.
cat dump | "$PROGRAM" - parts --size 1
expect_modes 755 644
cat dump | "$PROGRAM" /dev/stdin parts --size 1
expect_modes 755 644
