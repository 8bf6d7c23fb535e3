#!/usr/bin/env bash
# Gives the built server its roster through a pipe, which can only be read once.
set -eu

token=the-secret-token-of-ida

demand() {
  echo "$1" >&3
  read -r -t 10 reply <&3
  [[ $reply == "$2"* ]] || { echo "$1 got $reply, and not $2"; exit 1; }
}

code=0
timeout 20 "$PROGRAM" --listen "127.0.0.1:$PORT" \
  --roster <(printf 'ida 2 %s\nida 20 %s-too\n' $token $token) || code=$?
[[ $code == 2 ]] || { echo "a line with an unknown role gave exit code $code"; exit 1; }

mkfifo output
"$PROGRAM" --listen "127.0.0.1:$PORT" --roster <(echo "ida 2 $token") > output 2> log &
server=$!
trap 'kill $server' EXIT
exec 4< output
read -r -t 20 _ <&4
exec 3<> "/dev/tcp/127.0.0.1/$PORT"

# It stands for longer than a file would take to be found empty.
sleep 5
demand "LOGIN $token" "OK ida"
demand "CLOSE A" "ERR no-card "

kill -HUP $server
for _ in {1..100}; do grep -q "reload: failed" log || sleep 0.1; done
demand "CLOSE A" "ERR bad-roster "
