#!/usr/bin/env bash
# Runs README.md's example on the built server by its own `ask`, which is all that a mapper is given.
# Then it checks that `ask` sends a river of any size whole.
set -eu

readme=$(dirname "$0")/../README.md
eval "$(sed -n '/^    ask() {$/,/^    }/p' "$readme" | sed "s|/7400|/$PORT|")"

exec 4< <(MAPPERS=ann:change-me-0123456789 exec "$PROGRAM" --listen "127.0.0.1:$PORT")
trap "kill $!" EXIT
read -r -u 4 _listening

# Each request in the example is followed by its reply, up to the next request or a blank line.
shown=$(sed -n '/^    \$ ask /,/^$/s/^    //p' "$readme")
replayed=$(grep '^\$ ask ' <<< "$shown" | while read -r line; do
  echo "$line"
  eval "${line#$ }"
done)
[[ -n $shown ]]
diff <(echo "$shown") <(echo "$replayed")

# The reply to the first argument has to match the pattern in the second.
expect() {
  reply=$(ask "$1") || true
  if [[ $reply != $2 ]]; then
    echo "${1:0:60} (${#1} characters) gave: $reply"
    exit 1
  fi
}

course() {
  for ((i = 0; i < $1; i++)); do
    printf '27.%06d,85.%06d ' $((600000 + 200 * i)) $((300000 + 500 * i))
  done
}

expect "river Kosi (City); $(course 300)" 'q1 ok'
expect 'landmark Mill (A); 27.638,85.38; 3' 'q1 ok'
expect 'show Kosi' '*; river of 300 points; *'
expect 'describe 27.638,85.38' $'q1 ok\nat Mill; north side of Kosi'
expect "river Seti (City); $(course 1000)" 'q1 ok'
expect 'show Seti' '*; river of 1000 points; *'
expect "river Tama (City); $(course 1001)" 'q1 error bad_river: *'
expect 'show Tama' 'q1 error unknown_name: *'

# Spaces bring this request to any size, tag and token included. Any part of it that gets past the
# second point is a good river too, so only the count of points shows whether it was whole.
padded_river() {
  local before="q1 change-me-0123456789 " start="river Long ($1); 1,1 1,1.1" end=' 1,1.2'
  printf '%s%*s%s' "$start" $(($1 - ${#before} - ${#start} - ${#end})) '' "$end"
}

# A request of any size is saved whole if a datagram can hold it, and otherwise not at all.
max_datagram_size=65507
for size in $(seq 100 997 70000) {512,4096,8192,32768,65507,65508,65535,65536,65537,200000}; do
  if ((size <= max_datagram_size)); then
    expect "$(padded_river "$size")" 'q1 ok'
    expect "show Long ($size)" '*; river of 3 points; *'
  else
    expect "$(padded_river "$size")" '' 2> /dev/null
    expect "show Long ($size)" 'q1 error unknown_name: *'
  fi
done
