#!/bin/sh
# Renames pictures in the folder that it's run in. It never overwrites or deletes a file.

renamed=0

exists() { [ -e "./$1" ] || [ -L "./$1" ]; }

is_listed() {
  for entry in ./*; do
    if [ "$entry" = "./$1" ]; then return 0; fi
  done
  return 1
}

move() { ! exists "$2" && mv -n "./$1" "./$2" && ! exists "$1"; }

# On a disk that ignores case, a file may be in the way of its own new name.
change_case() {
  [ "./$1" -ef "./$2" ] && ! is_listed "$2" && move "$1" "$2.moving" || return 1
  move "$2.moving" "$2" && return 0
  move "$2.moving" "$1"
  return 1
}

rename_picture() {
  if [ ! -f "./$1" ]; then
    printf 'Skipped %s: it is not here.\n' "$1"
  elif move "$1" "$2" || change_case "$1" "$2"; then
    renamed=$((renamed + 1))
  elif exists "$2"; then
    printf 'Skipped %s: the name %s is taken.\n' "$1" "$2"
  else
    printf 'Skipped %s: it could not be renamed.\n' "$1"
  fi
}
