#!/bin/sh
# Tests the output and exit codes of the built program, $PROGRAM. It runs in an empty folder.
set -eu

# Runs a command, saves what it prints in the files out and err, and checks its exit code.
expect_exit() {
  expected_code=$1
  shift
  code=0
  "$@" > out 2> err || code=$?
  if [ "$code" != "$expected_code" ]; then
    echo "$*: expected exit code $expected_code, but got $code: $(cat err)"
    exit 1
  fi
}

expect_text() {
  grep -qF -- "$2" "$1" || { echo "expected '$2' in $1, but got: $(cat "$1")"; exit 1; }
}

printf 'name,license,exception\nExpat,MIT,\nzlib,Zlib,\n' > table
echo '{"package":"p","version":"1","license":"zlib or Expat"}' > old

expect_exit 0 "$PROGRAM" --aliases table old --out report
expect_text report '{"package":"p","versions":["1"],"any_of":["MIT","Zlib"]}'

echo '{"package":"p","version":"2","license":"Mine"}' >> old
expect_exit 1 "$PROGRAM" --aliases table < old
expect_text out '"reason":"unknown_name","name":"Mine"'

ln -s old link
expect_exit 2 "$PROGRAM" --aliases table old --out link
expect_text err 'would overwrite an input'
expect_exit 2 "$PROGRAM" --aliases table --out old < old
expect_text err 'would overwrite an input'

# However the old records arrive, --out doesn't replace them.
cp old before
for command in \
  'cat old | "$PROGRAM" --aliases table --out old' \
  '"$PROGRAM" --aliases table --out old <> old' \
  '{ read -r first; "$PROGRAM" --aliases table --out old; } < old' \
  '"$PROGRAM" --aliases table before --out link' \
  '"$PROGRAM" --aliases table before --out /dev/stdout 1<> old' \
  'rm old; { sleep 1; cat before; } | tee old | "$PROGRAM" --aliases table --out old'
do
  expect_exit 2 sh -c "$command"
  expect_text err '--out would overwrite old records'
  cmp old before
done

# The table uses up standard input, which leaves no releases.
cp report before
cat table | expect_exit 2 "$PROGRAM" --aliases /dev/stdin --out report
expect_text err 'no releases'
cmp report before

# Devices and pipes are written without being read.
"$PROGRAM" --aliases table old > expected 2> err || [ $? = 1 ]
expect_exit 1 "$PROGRAM" --aliases table old --out /dev/null
expect_exit 1 "$PROGRAM" --aliases table old --out /dev/stdout
cmp out expected
"$PROGRAM" --aliases table old --out /dev/stdout 2> err | cmp - expected
mkfifo pipe
timeout 20 cat pipe > piped &
expect_exit 1 timeout 20 "$PROGRAM" --aliases table old --out pipe
wait
cmp piped expected

expect_exit 0 "$PROGRAM" --help
expect_text out usage
expect_text out 'only for registries where a slash meant a choice'
