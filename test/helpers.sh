# What the scripts in this folder share. Each runs in an empty folder, on the built program, $PROGRAM.
set -eu

# How long each run may take. A script may change this.
seconds=60

# expect COMMAND...
# Ends the script, and shows the latest run, unless the command succeeds.
expect() {
  "$@" || { printf 'failed: %.200s\nafter: %.200s\n' "$*" "$arguments"; cat out err; exit 1; }
}

# run CODE ARGUMENTS...
# Runs the program, which has to exit with CODE. What it writes is left in the files out and err.
run() {
  expected_code=$1
  shift
  arguments=$*
  code=0
  timeout "$seconds" "$PROGRAM" "$@" > out 2> err || code=$?
  expect [ "exit $code" = "exit $expected_code" ]
}

printed() { [ "$(cat out)" = "$1" ]; }

# nested COUNT BEFORE AFTER
# Prints an x inside that many of BEFORE and AFTER.
nested() {
  awk -v count="$1" -v before="$2" -v after="$3" 'BEGIN {
    for (i = 0; i < count; i++) printf "%s", before
    printf "x"
    for (i = 0; i < count; i++) printf "%s", after
  }'
}

# This is nested about as deeply as one argument can be.
deep_sines=$(nested 25000 'sin(' ')')

# Each of these 21,000 divisions is judged, though none is left. At -1, the innermost is undefined.
deep_divisions="x+0*$(nested 21000 '1/(1+' ')')"
