#!/bin/sh
# However a command's input and output are spelled, it refuses to write over its input, and it does
# write over any other file. This needs the built program, $PROGRAM, for real links and redirection.
set -eu

printf 'a 1 100\na 2 200\nf 1\n' > learn.input
"$PROGRAM" learn learn.input > generate.input
touch file
ln -s file soft
ln file hard

fail() {
  echo "$1: $(cat err)"
  exit 1
}

for command in learn generate; do
  "$PROGRAM" $command $command.input > expected
  for input in file ./file soft hard '- < file' '- < soft' '- < hard' '- <> file' '/dev/stdin < file'; do
    cat $command.input > file
    for output in file "$PWD/file" soft hard; do
      line="$command -o '$output' $input"
      code=0
      eval '"$PROGRAM"' "$line" 2> err || code=$?
      cmp -s file $command.input && cmp -s hard file || fail "$line changed its input"
      [ $code = 2 ] && grep -q 'would overwrite the input' err || fail "$line wasn't refused"
    done

    # A copy isn't the input, even though it has the same bytes.
    cp file other
    eval '"$PROGRAM"' "$command -o other $input" 2> err || fail "$command $input was refused"
    cmp other expected
  done

  cp file other
  cat file | "$PROGRAM" $command - -o other
  cmp other expected
done

# A device isn't overwritten, so it may be both.
"$PROGRAM" learn - -o /dev/null < /dev/null 2> err || true
grep -q 'no allocations' err || fail 'a device was refused'
