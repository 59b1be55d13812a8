#!/bin/sh
# However the statements' file reaches $PROGRAM, and whatever -o calls it, it's never replaced.
# Any other file is, even one with the same contents.
set -eu

printf 'z on t\nfind dz/dt\n' > original
echo 'dz/dt = dz/dt' > answer
failed=0

for source in '-f lesson' '-f soft' '-f hard' '-f /dev/stdin < lesson' \
    '-f - < lesson' '-f - < soft' '-f - < hard'; do
  for out in lesson ./lesson "$PWD/lesson" soft hard twin new; do
    rm -f lesson soft hard twin new
    cp original lesson
    cp original twin
    ln -s lesson soft
    ln lesson hard

    case $out in
      twin | new) wanted_code=0 wanted_contents=answer ;;
      *) wanted_code=2 wanted_contents=original ;;
    esac

    code=0
    eval '"$PROGRAM" --text -o "$out"' "$source" 2> err || code=$?
    if [ "$code" != "$wanted_code" ] || ! cmp -s "$wanted_contents" "$out" \
        || ! cmp -s original lesson; then
      echo "$source -o $out: exited with $code, and left: $(cat "$out")"
      failed=1
    fi
  done
done

exit "$failed"
