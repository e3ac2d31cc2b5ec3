#!/bin/sh
# --help ends the program by itself, so it can't be tried in src/main.tests.
set -eu
help=$("$PROGRAM" --help)
for words in '--seats NAMES' 'share the keyboard' 'press s to see your cards'; do
  case $help in
    *"$words"*) ;;
    *) echo "--help doesn't say: $words" >&2; exit 1 ;;
  esac
done
