#!/bin/sh
# Runs learn --measures, check and trial of the built program, $PROGRAM, on long traces.
set -eu

awk -v allocations=500000 -f "$(dirname "$0")/../examples/server.awk" > original
"$PROGRAM" learn original -o plain
cat original | "$PROGRAM" learn - --measures -o model
test $(($(wc -c < model) - $(wc -c < plain))) -lt 7000
if grep -E '0x|7f3a|config|request|cache|report' model; then
  echo 'the model has an address or a label'
  exit 1
fi

"$PROGRAM" check model original --tolerance 0 > out

# The last part of a trial is what compare says of the best seed's workload.
ls > before
"$PROGRAM" trial model --seeds 3 > out
ls | cmp - before
best=$(sed -n 's/^best seed: //p' out)
"$PROGRAM" generate plain --seed "$best" > imitation
"$PROGRAM" compare original imitation > compared
tail -n 12 out | cmp - compared
"$PROGRAM" generate model --seed "$best" | "$PROGRAM" check model - | cmp - compared

# A model without measures is refused while the trace is still unread.
code=0
{ "$PROGRAM" check plain - 2> err || code=$?; cmp - original; } < original
test $code = 2
grep -qF -- --measures err
