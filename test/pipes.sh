#!/bin/sh
# Tries every way for either input to arrive, with either output aimed at each kind of file. An input's
# file is never replaced, and nor is a copy of what was piped in. Any other file is.
set -eu

# Runs a command that's given the file $1 in the way $2, with the name to read as its last argument.
give() {
  file=$1 how=$2
  shift 2
  case $how in
    name) "$@" "$file" ;;
    link) ln -s "$file" given; "$@" given ;;
    link-to-pipe) ln -s /dev/stdin given; cat "$file" | "$@" given ;;
    descriptor) cat "$file" | "$@" /dev/fd/3 3<&0 < /dev/null ;;
    named-pipe) mkfifo given; timeout 20 cp "$file" given & "$@" given ;;
    # This is how bash passes a long here-document.
    removed-file) cp "$file" given; { rm given; "$@" /dev/stdin; } < given ;;
    *) cat "$file" | "$@" "$how" ;;
  esac
}

check() {
  input=$1 way=$2 option=$3 target=$4
  cd "$(mktemp -d case.XXXXXX)"
  printf 'learner,exercise,passed\na,Print,1\na,Loops,0\nb,Print,0\nb,Loops,1\n' > attempts
  printf '\357\273\277Print\r\nLoops\r\n' > course
  cp "$input" original
  cp "$input" copy
  tr P Q < "$input" > unrelated
  cp "$target" before

  if [ "$option" = --out ]; then other=--plan; else other=--out; fi
  set -- "$PROGRAM" "$option" "$target" "$other" new
  if [ "$input" = course ]; then set -- "$@" attempts --course; fi
  code=0
  give original "$way" "$@" > out 2> err || code=$?

  case $target/$way in
    unrelated/* | copy/name | copy/link) [ "$code" = 0 ] && ! cmp -s "$target" before && [ -s new ] ;;
    *) [ "$code" = 1 ] && cmp -s "$target" before && [ ! -e new ] && [ ! -s out ] &&
      [ "$(cat err)" = "ruler: $option is one of the inputs" ] ;;
  esac || { echo "$input by $way, with $option $target: exit code $code $(cat err)"; return 1; }
}

status=0
for input in attempts course; do
  for way in name link - /dev/stdin /dev/fd/0 link-to-pipe descriptor named-pipe removed-file; do
    # --course takes no dash.
    if [ "$input $way" = 'course -' ]; then continue; fi
    for option in --out --plan; do
      for target in original copy unrelated; do
        (check "$input" "$way" "$option" "$target") || status=1
      done
    done
  done
done
exit "$status"
